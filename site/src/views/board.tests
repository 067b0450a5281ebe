import test_tabs { css, open_tab }
import ../playing { place, rooms, rub_out_everything, seagull, shown, spot, status }

with test_tabs

test "the street and the notebook show the same list" {
  tab = open_tab(seagull)
  expect shown(tab, "Street", [1, 2, 3, 4, 5, 6]) == "Edith Kofi blank Ada Dev blank"
  expect tab.texts(css(".roll li")) == ["Edith", "Kofi", "Smudged", "Ada", "Dev", "Smudged"]
  expect tab.texts(css(".census")) == ["8 rooms, 6 guests, 2 vacancies"]
  expect tab.is_visible("Unlisted: Hana") and tab.is_visible("Unlisted: Basil")
}

test "a guest is copied up to a landing and a room, and moves if given another room" {
  tab = open_tab(seagull)
  place(tab, "Edith", "Rose Landing 1")
  tab.click(spot("Rose Landing 1"))
  tab.click(spot("Room 203"))
  place(tab, "Edith", "Room 204")
  expect rooms(tab) == "blank blank blank Edith blank blank blank blank"
  expect shown(tab, "Rose Landing", [1, 2]) == "Edith blank"
  expect tab.texts(css(".key-tag")) == ["204"]
  expect status(tab) == "5 guests still need a room."
}

test "two guests swap rooms, and one is rubbed out" {
  tab = open_tab(seagull)
  place(tab, "Dev", "Room 202")
  place(tab, "Hana", "Room 201")
  tab.click(spot("Room 202"))
  tab.click(spot("Room 201"))
  expect shown(tab, "Room", [201, 202]) == "Dev Hana"
  tab.click(spot("Room 202"))
  tab.click("Rub out")
  expect shown(tab, "Room", [201, 202]) == "Dev blank"
}

test "an empty hand marks a vacancy, and a second press takes the mark off" {
  tab = open_tab(seagull)
  tab.double_click(spot("Street 1"))
  tab.click(spot("Room 203"))
  tab.click(spot("Rose Landing 5"))
  expect shown(tab, "Room", [203]) == "vacant" and shown(tab, "Rose Landing", [5]) == "nobody"
  tab.click(spot("Room 203"))
  expect shown(tab, "Room", [203]) == "blank"
}

test "only an unlisted guest can fill a smudge, and the ink can't be changed" {
  tab = open_tab(seagull)
  place(tab, "Ada", "Street 3")
  expect status(tab) == "The clerk's list doesn't allow Ada there."
  tab.click(spot("Street 3"))
  expect status(tab).starts_with("Somebody stood there.")
  place(tab, "Hana", "Street 3")
  place(tab, "Basil", "Street 1")
  expect status(tab).starts_with("Where was Edith?") and not tab.is_visible("Rub out")
  expect shown(tab, "Street", [1, 2, 3, 4, 5, 6]) == "Edith Kofi Hana Ada Dev blank"
}

test "rubbing out everything can be undone" {
  tab = open_tab(seagull)
  expect tab.is_disabled("Undo") and tab.is_disabled("Rub out everything")
  place(tab, "Dev", "Room 201")
  place(tab, "Hana", "Room 202")
  rub_out_everything(tab)
  expect shown(tab, "Room", [201, 202]) == "blank blank"
  tab.click("Undo")
  tab.click("Undo")
  expect shown(tab, "Room", [201, 202]) == "Dev blank"
  tab.click("Redo")
  expect shown(tab, "Room", [201, 202]) == "Dev Hana"
}

test "picking up a guest lights up the statements that mention them" {
  tab = open_tab(seagull)
  tab.click("Unlisted: Hana")
  expect tab.texts(css(".statements .traced p")) == ["Dev: Hana was on my corridor. We nodded."]
}

test "a guest who's put back on their own line of the list isn't refused" {
  tab = open_tab(seagull)
  place(tab, "Edith", "Room 204")
  tab.drag(spot("Room 204"), spot("Street 1"))
  expect status(tab) == "5 guests still need a room."
}

test "the desk says that the list doesn't allow a guest just when it doesn't" {
  set_time_limit(120s)
  tab = open_tab(seagull)
  allowed: List<Text> = ["e", "k", "bh", "a", "d", "bh"]
  for at, initials in allowed {
    for key in ["a", "b", "d", "e", "h", "k"] {
      tab.press_in(spot("Street {at + 1}"), key)
      expect status(tab).contains("doesn't allow") != initials.contains(key)
    }
  }
}
