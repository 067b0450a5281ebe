import test_tabs { css, open_tab }
import ../playing { house, house_slippers, run_drill, seagull, spot, status, true_rooms }

with test_tabs

// README.md reasons its way through this night.
test "the first puzzle can be solved from what the page says" {
  tab = open_tab("/")
  expect tab.texts(css(".roll li")) == ["Hana", "Gus", "Felix", "June", "Smudged"]
  expect tab.attribute(css(".sign"), "data-first") == "right"
  expect tab.texts(css(".statements p")) == [
    "Gus: A room next door to mine was vacant. Bliss.",
    "June: Gus was right next door. I heard every snore.",
  ]

  house_slippers(tab)
  tab.press_in(spot("Room 103"), "x")
  run_drill(tab)
  expect status(tab).starts_with("All present and correct!")
  expect tab.texts(css(".stamp")) == ["All accounted for"]
}

test "a statement stays ticked off through a replay" {
  tab = open_tab(seagull)
  statement = "Dev: I was last in the queue on the Rose Landing."
  tab.click(statement)
  house(tab, true_rooms)
  run_drill(tab)
  tab.click("Back to the plan")
  expect tab.is_checked(statement)
}

test "a statement stays ticked off through a reload" {
  tab = open_tab(seagull)
  statement = "Dev: I was last in the queue on the Rose Landing."
  tab.click(statement)
  tab.reload()
  expect tab.is_checked(statement)
}
