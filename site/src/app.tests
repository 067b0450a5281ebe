import test_tabs { css, open_blank_tab, open_tab }
import ./playing { run_drill, seagull, solve, status }
import ./rules/setter
import ./rules/venues { Venue }

with test_tabs

test "the address picks the puzzle, and an unknown hotel gets the first" {
  expect open_tab("/?hotel=gables&night=12").texts(css("h2")) == ["Twin Gables, night 12"]
  tab = open_tab("/?hotel=ritz&night=2", browser: "new")
  expect tab.texts(css("h2")) == ["The Two Slippers, night 1"]
  expect tab.address() == "/?hotel=slippers&night=1"
}

test "an address with a known hotel but no valid night opens that hotel" {
  tab = open_tab(
    each(
      "/?hotel=gables",
      "/?hotel=gables&night=0",
      "/?hotel=gables&night=x",
      "/?hotel=gables&night=1000000",
    )
  )

  expect tab.texts(css("h2")) == ["Twin Gables, night 1"]
  expect tab.address() == "/?hotel=gables&night=1"
}

// The rules' own tests run as native code, and the page as JavaScript.
test "a link to any hotel opens the published puzzle, and its answer is accepted" {
  set_time_limit(120s)
  venue = Venue.all[each(0..Venue.all.size)]
  puzzle = setter.set(venue, 999_999)
  clues = puzzle.clues
  tab = open_tab("/?hotel={venue.name}&night=999999")
  expect tab.texts(css(".roll li")) == clues.roll.map(listed => "{listed?.title else "Smudged"}")
  expect tab.texts(css(".statements p"))
    == clues.statements.map(it => "{it.speaker.title}: {it.words(clues.hotel)}")

  solve(tab, puzzle)
  run_drill(tab)
  expect status(tab).starts_with("All present and correct!")
  expect tab.texts(css(".ruling")).join("")
    == "✓".repeat(clues.guests.size - venue.smudges + clues.statements.size)
}

test "the largest hotel fits a phone, with spots that a finger can hit" {
  set_time_limit(120s)
  tab = open_blank_tab()
  tab.resize(360, 740)
  tab.visit("/?hotel=insomnia&night=1")
  expect not tab.overflows_horizontally(css("html"))
  expect tab.bounding_boxes(css(".spot")).all(box => box.width >= 24.0)
  expect tab.bounding_boxes(css(".desk button")).all(box => box.x >= 0.0)
}

test "nothing that a visitor does at random breaks the page" {
  set_time_limit(120s)
  open_tab(each("/", seagull)).run_random_steps(80)
}
