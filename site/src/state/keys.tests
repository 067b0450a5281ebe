import test_tabs { open_tab }
import ../playing { marks, place, rooms, seagull, spot }

with test_tabs

test "initials, X and the arrows fill in the plan" {
  tab = open_tab(seagull)
  tab.focus(spot("Room 201"))
  for key in ["d", "right", "shift+h", "right", "x", "right", "k", "backspace"] { tab.press(key) }

  // Cleo isn't staying tonight, and Ctrl+A isn't Ada.
  tab.press("c")
  tab.press("ctrl+a")
  expect rooms(tab) == "Dev Hana vacant blank blank blank blank blank"
  tab.press("down")
  expect tab.is_focused(spot("Rose Landing 3"))
  tab.press("ctrl+z")
  expect marks(tab, "Room", [204]) == "Kofi"
}

test "Escape and Undo each empty the hand" {
  tab = open_tab(seagull)
  place(tab, "Dev", "Room 201")
  tab.click(spot("Room 201"))
  expect tab.is_visible("Never mind")
  tab.press(each("escape", "ctrl+z"))
  expect not tab.is_visible("Never mind")
}
