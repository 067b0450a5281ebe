import test_tabs { css, open_blank_tab, open_tab, wait }
import ../playing { marks, seagull, spot }

with test_tabs

test "a guest is dragged from the street to a room, and on to another" {
  tab = open_tab(seagull)
  tab.drag(spot("Street 5"), spot("Room 202"))
  tab.drag(spot("Room 202"), spot("Room 201"))
  tab.drag("Unlisted: Hana", spot("Street 3"))
  expect marks(tab, "Room", [201, 202]) == "Dev blank" and marks(tab, "Street", [3]) == "Hana"
  expect not tab.is_visible("Never mind")
}

test "a drag that ends nowhere, or is escaped, changes nothing" {
  tab = open_tab(seagull)
  tab.drag(spot("Street 5"), css("h1"))
  tab.hover(spot("Street 5"))
  tab.pointer_down()
  tab.hover(spot("Room 201"))
  expect tab.is_visible(css(".carried"))
  tab.press("escape")
  tab.pointer_up()
  expect tab.is_disabled("Undo") and not tab.is_visible(css(".carried"))
}

test "a touch that's interrupted puts the guest back" {
  tab = open_blank_tab()
  tab.add_touch_screen()
  tab.visit(seagull)
  tab.finger_down(spot("Street 5"), 20.0, 20.0)
  wait(1s)
  tab.finger_move(spot("Room 201"), 20.0, 20.0)
  expect tab.is_visible(css(".carried"))
  tab.cancel_touch()
  expect tab.is_disabled("Undo") and not tab.is_visible(css(".carried"))
}
