import test_tabs { css, open_tab }
import ../playing { marks, place, rooms, seagull, spot }

with test_tabs

test "the street is dealt back up as the preview showed, with smudges left blank" {
  tab = open_tab(seagull)
  tab.click("Send the Street queue back up")
  expect tab.texts(css(".splits button"))
    == ["3 left, 3 right", "4 left, 2 right", "5 left, 1 right"]
  expect tab.texts(css(".left-queue .sr-only")) == ["Edith", "Someone", "Dev", "Someone"]
  tab.click("3 left, 3 right")
  expect tab.texts(css(".left-queue .sr-only")) == ["Edith", "Someone", "Dev"]
  expect tab.texts(css(".right-queue .sr-only")) == ["Kofi", "Ada", "Someone"]
  expect tab.texts(css(".merged-queue .from-left b")) == ["1", "3", "5"]
  tab.click("Pencil it in")
  expect marks(tab, "Rose Landing", [1, 2, 3, 4, 5]) == "Edith blank Dev nobody nobody"
  expect rooms(tab) == "blank blank blank blank blank Kofi Ada blank"
  tab.click("Undo")
  expect tab.is_disabled("Rub out everything")
}

test "guests step over a vacancy, unless they need its room" {
  tab = open_tab(seagull)
  for at, name in ["Edith", "Hana", "Dev"] { place(tab, name, "Rose Landing {at + 1}") }
  for title in ["Rose Landing 4", "Rose Landing 5", "Room 202", "Room 203"] {
    tab.click(spot(title))
  }

  tab.click("Send the Rose Landing queue back up")
  tab.click("2 left, 1 right")
  tab.click("Pencil it in")
  expect rooms(tab) == "Dev Hana vacant Edith blank blank blank blank"
}

test "a queue that's all crossed out can be looked at, and canceling changes nothing" {
  tab = open_tab(seagull)
  for number in 1..=5 { tab.click(spot("Rose Landing {number}")) }
  place(tab, "Dev", "Room 201")
  tab.click("Send the Rose Landing queue back up")
  expect tab.texts(css(".splits button")) == ["0 left, 0 right"]
  tab.click("Cancel")
  expect marks(tab, "Room", [201]) == "Dev"
}
