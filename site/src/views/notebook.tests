import test_tabs { BrowserTab, css, open_tab }
import ../playing { choose_another_night, house, house_slippers, run_drill, seagull, shown, spot, status, tick, true_rooms, work }

with test_tabs

test "the first puzzle can be solved from what the page says" {
  tab = open_tab("/")
  expect tab.texts(css(".roll li")) == ["Hana", "Gus", "Felix", "June", "Smudged"]
  expect tab.attribute(css(".sign"), "data-first") == "right"
  expect tab.texts(css(".statements p")) == [
    "Gus: A room next door to mine was vacant. Bliss.",
    "June: Gus was right next door. I heard every snore.",
  ]

  // The right has the first, third and fifth. Gus is between June and the vacancy, and ahead of
  // her.
  house_slippers(tab)
  tab.press_in(spot("Room 103"), "x")
  run_drill(tab)
  expect status(tab).starts_with("All present and correct!")
}

test "a statement stays ticked off through a replay" {
  tab = open_tab(seagull)
  statement = "Dev: I was last in the queue on the Rose Landing."
  tab.click(statement)
  house(tab, true_rooms)
  run_drill(tab)
  tab.click("Back to the plan")
  expect tab.is_checked(statement)
}

test "the help's example takes turns until the left runs out" {
  tab = open_tab("/")
  tab.click("How to play")
  expect tab.texts(css(".left-queue .sr-only")) == ["Ada", "Cleo"]
  expect tab.texts(css(".right-queue .sr-only")) == ["Basil", "Dev", "Edith", "Felix"]
  tab.click("Got it")
  expect tab.count(css("dialog")) == 0
}

// A player learns the rules from nowhere else. If this is reworded, check it against README.md.
test "the fire notice gives the rules that the drill follows" {
  expect open_tab("/").texts(css(".fire-notice li")) == [
    "Leave your corridor nearest room to the stairs first. A vacant room leaves no gap.",
    "Where two queues meet, take turns. The green sign points at the side that starts.",
    "When one queue runs out, the other continues. No overtaking.",
  ]
}

test "a statement stays ticked off through a reload" {
  tab = open_tab(seagull)
  statement = "Dev: I was last in the queue on the Rose Landing."
  tab.click(statement)
  tab.reload()
  expect tab.is_checked(statement)
}

fn expect_all_that_was_made(tab: BrowserTab) {
  expect work(tab)
    == "Room 202: Hana; Room 203: vacant; Rose Landing 2: Hana; Rose Landing 5: nobody; "
      + "Street 3: Hana; ticks [2 3]"

  // The clerk's ink and the statements are the same night's too.
  expect shown(tab, "Street", [1, 2, 3, 4, 5, 6]) == "Edith Kofi Hana Ada Dev blank"
  expect tab.texts(css(".statements label:has(:checked) p")) == [
    "Dev: Hana was on my corridor. We nodded.",
    "Edith: My room number was even. I like things tidy.",
  ]
}

test "all that a player makes stays with its own night, however they leave and come back" {
  set_time_limit(120s)
  tab = open_tab("/?hotel=seagull&night=2")
  places = [1, 2, 3, 4, 5, 6]
  other_street = shown(tab, "Street", places)
  tab.visit(seagull)
  for title in ["Room 202", "Rose Landing 2", "Street 3"] { tab.press_in(spot(title), "h") }
  for title in ["Room 203", "Rose Landing 5"] { tab.press_in(spot(title), "x") }
  for row in [1, 2, 3, 1] { tick(tab, row) }
  expect_all_that_was_made(tab)

  choose_another_night(tab)
  expect work(tab) == "ticks []" and shown(tab, "Street", places) == other_street
  tab.back()
  expect_all_that_was_made(tab)
  tab.reload()
  expect_all_that_was_made(tab)
  tab.close()
  expect_all_that_was_made(open_tab("/"))
}
