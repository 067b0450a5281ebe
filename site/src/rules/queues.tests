expect merge([:ada, :basil], [:cleo, :dev]) == [:ada, :cleo, :basil, :dev]
expect merge([], []).is_empty()

test "when one queue runs out, the other continues" {
  expect merge([:ada], [:basil, :cleo, :dev]) == [:ada, :basil, :cleo, :dev]
  expect merge([:basil, :cleo, :dev], [:ada]) == [:basil, :ada, :cleo, :dev]
  expect merge([], [:dev, :ada]) == [:dev, :ada]
}

test "merging matches a doorman who waves on one guest from each side" (a: Queue, b: Queue) {
  var expected = Queue()
  for round in 0..max(a.size, b.size) {
    if round < a.size { expected.push(a[round]) }
    if round < b.size { expected.push(b[round]) }
  }

  expect merge(a, b) == expected
  expect unmerge(expected, a.size) == (a, b)
}
