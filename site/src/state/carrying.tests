import test_tabs { BrowserTab, css, open_blank_tab, open_tab, wait }
import ../playing { choose, house_slippers, run_drill, seagull, shown, spot, status }

with test_tabs

test "a guest is dragged from the street to a room, and on to another" {
  tab = open_tab(seagull)
  tab.drag(spot("Street 5"), spot("Room 202"))
  tab.drag(spot("Room 202"), spot("Room 201"))
  tab.drag("Unlisted: Hana", spot("Street 3"))
  expect shown(tab, "Room", [201, 202]) == "Dev blank" and shown(tab, "Street", [3]) == "Hana"
  expect not tab.is_visible("Never mind")
}

test "a drag that ends nowhere, or is escaped, changes nothing" {
  tab = open_tab(seagull)
  tab.drag(spot("Street 5"), css("h1"))
  tab.hover(spot("Street 5"))
  tab.pointer_down()
  tab.hover(spot("Room 201"))
  expect tab.is_visible(css(".carried"))
  tab.press("escape")
  tab.pointer_up()
  expect tab.is_disabled("Undo") and not tab.is_visible(css(".carried"))
}

test "a touch that's interrupted puts the guest back" {
  tab = open_blank_tab()
  tab.add_touch_screen()
  tab.visit(seagull)
  tab.finger_down(spot("Street 5"), 20.0, 20.0)
  wait(1s)
  tab.finger_move(spot("Room 201"), 20.0, 20.0)
  expect tab.is_visible(css(".carried"))
  tab.cancel_touch()
  expect tab.is_disabled("Undo") and not tab.is_visible(css(".carried"))
}

// Fills The Two Slippers rightly, and goes on to The Seagull.
fn leave_slippers_filled(tab: BrowserTab) {
  tab.visit("/?hotel=slippers&night=1")
  house_slippers(tab)
  choose(tab, "seagull")
}

test "a guest who's held while the night changes isn't carried into it" {
  tab = open_blank_tab()
  leave_slippers_filled(tab)
  (guest, room) = each(
    (spot("Street 2"), spot("Room 103")),
    (spot("Street 2"), spot("Room 101")),
    ("Unlisted: Hana", spot("Room 103")),
  )

  tab.hover(guest)
  tab.pointer_down()
  tab.back()
  tab.hover(room)
  tab.pointer_up()
  expect shown(tab, "Room", [101, 102, 103, 104, 105, 106]) == "June Gus blank Hana Felix Cleo"
  expect not tab.is_visible("Never mind")
  run_drill(tab)
  expect status(tab).starts_with("All present and correct!")
}
