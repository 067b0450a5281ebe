// How two queues become one by taking turns, and how to take them apart again.
import ./guests { Guest }

// Whoever is at the front comes first.
pub type Queue = List<Guest>

// The rule as it's posted: one guest goes, and then it's the other queue's turn. When a queue has
// run out, the other continues.
pub spec fn alternated<T: Exact>(first: [T], second: [T]) -> [T] {
  decreases first.size + second.size
  claim result.size == first.size + second.size

  if first.is_empty() { second } else { [first[0]] + alternated(second, first[1..]) }
}

pub fn merge(first: [Guest], second: [Guest]) -> Queue {
  claim result == alternated(first, second)

  if first.is_empty() { return copy second }
  var merged = merge(second, first[1..])
  merged.insert(0, first[0])
  merged
}

// Returns the two queues that make `merged`, given how long the one that went first was.
pub fn unmerge<T: Copy + Equal>(merged: [T], first_size: Int) -> (List<T>, List<T>) {
  require 0 <= first_size <= merged.size
  claim result.0.size == first_size
  claim identical(alternated(result.0, result.1), merged)

  if first_size == 0 { return ([], merged) }
  (second, rest) = unmerge(merged[1..], merged.size - first_size)
  (merged[..1] + rest, second)
}

// Before each guest go those ahead in their own queue, and one from the other queue for each turn
// that it has had, until it runs out.
pub proof fn merging_takes_turns(first: [Guest], second: [Guest]) {
  decreases first.size + second.size

  spec merged = alternated(first, second)
  claim every ahead in 0..first.size { merged[ahead + min(ahead, second.size)] == first[ahead] }
  claim every ahead in 0..second.size {
    merged[ahead + min(ahead + 1, first.size)] == second[ahead]
  }

  if not first.is_empty() { merging_takes_turns(second, first[1..]) }
}

// Merging loses nobody, and repeats nobody.
pub proof fn merging_keeps_everyone(first: [Guest], second: [Guest], guest: Guest) {
  decreases first.size + second.size
  claim alternated(first, second).count_of(guest) == first.count_of(guest) + second.count_of(guest)

  if not first.is_empty() { merging_keeps_everyone(second, first[1..], guest) }
}

// Nobody overtakes: pick one queue's guests out of the merged queue, and they're in their old
// order.
pub proof fn merging_keeps_order(first: [Guest], second: [Guest], picked: [Guest]) {
  decreases first.size + second.size

  spec merged = alternated(first, second).filter(guest => picked.has(guest))
  claim if every guest in second { not picked.has(guest) } {
    merged == first.filter(guest => picked.has(guest))
  }

  claim if every guest in first { not picked.has(guest) } {
    merged == second.filter(guest => picked.has(guest))
  }

  if not first.is_empty() { merging_keeps_order(second, first[1..], picked) }
}

// Once the queues' lengths are known, there's only one way to take a merged queue apart.
pub proof fn merging_is_reversible(a: [Guest], b: [Guest], c: [Guest], d: [Guest]) {
  decreases a.size + b.size
  require a.size == c.size and alternated(a, b) == alternated(c, d)
  claim a == c and b == d

  if not a.is_empty() { merging_is_reversible(b, a[1..], d, c[1..]) }
}
