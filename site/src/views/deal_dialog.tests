import test_tabs { BrowserTab, css, open_tab }
import ../playing { deal, place, rooms, seagull, shown, spot }

with test_tabs

test "the street is dealt back up as the preview showed, with smudges left blank" {
  tab = open_tab(seagull)
  tab.click("Send the Street queue back up")
  expect tab.texts(css(".splits button"))
    == ["3 left, 3 right", "4 left, 2 right", "5 left, 1 right"]
  expect tab.texts(css(".left-queue .sr-only")) == ["Edith", "Someone", "Dev", "Someone"]
  tab.click("3 left, 3 right")
  expect tab.texts(css(".left-queue .sr-only")) == ["Edith", "Someone", "Dev"]
  expect tab.texts(css(".right-queue .sr-only")) == ["Kofi", "Ada", "Someone"]
  expect tab.texts(css(".merged-queue .from-left b")) == ["1", "3", "5"]
  tab.click("Pencil it in")
  expect shown(tab, "Rose Landing", [1, 2, 3, 4, 5]) == "Edith blank Dev nobody nobody"
  expect rooms(tab) == "blank blank blank blank blank Kofi Ada blank"
  tab.click("Undo")
  expect tab.is_disabled("Rub out everything")
}

test "guests step over a vacancy, unless they need its room" {
  tab = open_tab(seagull)
  for at, name in ["Edith", "Hana", "Dev"] { place(tab, name, "Rose Landing {at + 1}") }
  for title in ["Rose Landing 4", "Rose Landing 5", "Room 202", "Room 203"] {
    tab.click(spot(title))
  }

  deal(tab, "Rose Landing", "2 left, 1 right")
  expect rooms(tab) == "Dev Hana vacant Edith blank blank blank blank"
}

test "a queue that's all crossed out can be looked at, and canceling changes nothing" {
  tab = open_tab(seagull)
  for number in 1..=5 { tab.click(spot("Rose Landing {number}")) }
  place(tab, "Dev", "Room 201")
  tab.click("Send the Rose Landing queue back up")
  expect tab.texts(css(".splits button")) == ["0 left, 0 right"]
  tab.click("Cancel")
  expect shown(tab, "Room", [201]) == "Dev"
}

test "dealing a smudge back leaves the guest who was already penciled in there" {
  tab = open_tab(seagull)
  place(tab, "Basil", "Room 103")
  place(tab, "Hana", "Rose Landing 2")
  deal(tab, "Street", "3 left, 3 right")
  expect shown(tab, "Room", [101, 102, 103]) == "Kofi Ada Basil"
  expect shown(tab, "Rose Landing", [1, 2, 3]) == "Edith Hana Dev"
}

test "a guest who needs one vacant room leaves the next one marked" {
  tab = open_tab(seagull)
  for title in ["Room 102", "Room 103"] { tab.click(spot(title)) }
  deal(tab, "Street", "4 left, 2 right")
  expect shown(tab, "Room", [101, 102, 103]) == "Kofi Ada vacant"
}

// Pencils these initials on the Rose Landing, where a space is a blank, and crosses out the rest.
fn pencil_landing(tab: BrowserTab, initials: Str) {
  for at in 0..5 {
    key = initials.pad_end(5, fill: 'x')[at..at + 1]
    if key != " " { tab.press_in(spot("Rose Landing {at + 1}"), key) }
  }
}

test "the true split leaves Edith in her room, whether or not she's on the landing" {
  tab = open_tab(seagull)
  pencil_landing(tab, each("ehd", " hd"))
  place(tab, "Edith", "Room 204")
  deal(tab, "Rose Landing", "2 left, 1 right")
  expect shown(tab, "Room", [201, 202, 203, 204, 205]) == "Dev Hana blank Edith blank"
}

test "a queue is dealt around a guest, unless it can't fit" {
  (name, room, dealt) = each(
    ("Edith", 204, "blank Hana blank Edith Dev"),
    ("Dev", 205, "blank Hana Edith blank Dev"),
    ("Edith", 205, "blank Hana Edith Dev blank"),
  )

  tab = open_tab(seagull)
  pencil_landing(tab, "ehd")
  place(tab, name, "Room {room}")
  deal(tab, "Rose Landing", "1 left, 2 right")
  expect shown(tab, "Room", [201, 202, 203, 204, 205]) == dealt
}

// If this is reworded, check it against README.md.
test "the dialog says what dealing does to a corridor" {
  tab = open_tab(seagull)
  tab.click("Send the Street queue back up")
  expect tab.texts(css("dialog .muted")) == [
    "Guests already in a corridor stay put if its queue can fit around them all, and the rest take "
      + "the nearest rooms that keep the order. If it can't fit, they all take the nearest rooms. "
      + "Your vacancies are kept, unless that leaves too few. Anyone who can't be in the queue leaves.",
  ]
}
