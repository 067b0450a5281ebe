import test_tabs { css, open_tab }
import ../playing {
  choose_another_night, deal, is_noting, note, place, reads, seagull, shown, spot, status, type_on,
}

with test_tabs

test "pressing a spot steps the note on the guest in hand, who stays there" {
  tab = open_tab(seagull)
  tab.click("Notes")
  for title in ["Street 1", "Room 202", "Room 204", "Room 102", "Room 102"] {
    tab.click(spot(title))
  }

  expect reads(tab, "Room 202") == "Room 202: blank, maybe Edith"
  expect reads(tab, "Room 204") == "Room 204: blank, maybe Edith"
  expect reads(tab, "Room 102") == "Room 102: blank, not Edith"
  expect status(tab).starts_with("Noting Edith.") and tab.count(css(".key-tag")) == 0
  tab.click(spot("Room 102"))
  expect reads(tab, "Room 102") == "Room 102: blank"
  if each(true, false) { tab.click("Undo") } else { tab.press("ctrl+z") }
  expect reads(tab, "Room 102") == "Room 102: blank, not Edith"
  expect status(tab).starts_with("Noting Edith.")

  tab.press("escape")
  tab.click(spot("Room 102"))
  expect reads(tab, "Room 102") == "Room 102: blank, maybe vacant, not Edith"
}

test "notes are typed, a smudge takes only unlisted guests, and Delete is one step" {
  tab = open_tab(seagull)
  type_on(tab, "Room 203", "nkkxeaa")
  all_four = "Room 203: blank, maybe Edith, maybe vacant, not Ada, not Kofi"
  expect reads(tab, "Room 203") == all_four
  type_on(tab, "Rose Landing 5", "x")
  expect reads(tab, "Rose Landing 5") == "Rose Landing 5: blank, maybe nobody"
  type_on(tab, "Street 3", "be")
  expect status(tab) == "The clerk's list doesn't allow Edith there."
  type_on(tab, "Street 3", "x")
  expect status(tab).starts_with("Somebody stood there.")
  expect reads(tab, "Street 3") == "Street 3: blank, maybe Basil"
  type_on(tab, "Street 1", "e")
  expect status(tab) == "The clerk's list already has Edith there."

  tab.press_in(spot("Room 203"), "delete")
  expect reads(tab, "Room 203") == "Room 203: blank" and status(tab).starts_with("Notes are on.")
  tab.click("Undo")
  expect reads(tab, "Room 203") == all_four

  // The refusals weren't steps.
  tab.click("Undo")
  expect reads(tab, "Street 3") == "Street 3: blank"
}

test "while noting, a press, a drop or Delete on a mark leaves it, and the bar says why" {
  set_time_limit(120s)
  tab = open_tab(seagull)
  place(tab, "Dev", "Room 201")
  tab.click(spot("Room 203"))
  tab.click("Notes")
  place(tab, "Edith", "Room 203")
  expect status(tab) == "That note would be hidden, since Room 203 is marked “vacant”."
  tab.click(spot("Room 201"))
  expect status(tab).starts_with("Noting Dev.")
  tab.click(spot("Room 202"))
  expect status(tab) == "That note would be hidden, since Room 201 is marked “Dev”."
  tab.click(spot("Room 201"))
  expect status(tab).starts_with("Notes are on.")
  tab.drag(spot("Room 201"), spot("Room 202"))
  tab.drag(spot("Street 1"), spot("Room 201"))
  tab.press_in(spot("Room 201"), "delete")
  expect shown(tab, "Room", [201, 202, 203]) == "Dev blank vacant"

  // None of that was a step.
  tab.click("Undo")
  expect shown(tab, "Room", [201, 202, 203]) == "Dev blank blank"
}

test "dropping a dragged guest steps their note" {
  tab = open_tab(seagull)
  tab.click("Notes")
  for left in ["blank, maybe Hana", "blank, not Hana", "blank"] {
    tab.drag("Unlisted: Hana", spot("Room 202"))
    expect shown(tab, "Room", [202]) == left and status(tab).starts_with("Notes are on.")
  }
}

test "noting is switched with a guest in hand, and is off when a night opens" {
  tab = open_tab(seagull)
  tab.click(spot("Street 1"))
  key: Text = each("n", "shift+n")
  tab.press(key)
  expect is_noting(tab) and tab.is_visible(css(".desk.noting"))
  tab.click(spot("Room 202"))
  tab.click("Notes")
  expect not is_noting(tab) and not tab.is_visible(css(".desk.noting"))
  tab.click(spot("Room 203"))
  expect shown(tab, "Room", [203]) == "Edith"

  tab.click("Notes")
  choose_another_night(tab)
  expect not is_noting(tab)
}

test "a deal ignores notes, and keeps them" {
  tab = open_tab(seagull)
  note(tab, "Room 203", "ee")
  note(tab, "Room 204", "e")
  for at, key in ["e", "h", "d", "x", "x"] { type_on(tab, "Rose Landing {at + 1}", key) }
  deal(tab, "Rose Landing", "2 left, 1 right")
  expect shown(tab, "Room", [201, 202, 203, 204, 205]) == "Dev Hana Edith blank blank"
  tab.click(spot("Room 203"))
  tab.click("Rub out")
  expect shown(tab, "Room", [203, 204]) == "blank, not Edith blank, maybe Edith"
}
