import test_tabs { open_tab }
import ../playing { is_noting, place, rooms, seagull, shown, spot }

with test_tabs

test "initials, X and the arrows fill in the plan" {
  tab = open_tab(seagull)
  tab.focus(spot("Room 201"))
  for key in ["d", "right", "shift+h", "right", "x", "right", "k", "backspace"] { tab.press(key) }

  // Cleo isn't staying tonight, and Ctrl+A isn't Ada.
  tab.press("c")
  tab.press("ctrl+a")
  expect rooms(tab) == "Dev Hana vacant blank blank blank blank blank"
  tab.press("down")
  expect tab.is_focused(spot("Rose Landing 3"))
  tab.press("ctrl+z")
  expect shown(tab, "Room", [204]) == "Kofi"
}

test "Escape and Undo each empty the hand" {
  tab = open_tab(seagull)
  place(tab, "Dev", "Room 201")
  tab.click(spot("Room 201"))
  expect tab.is_visible("Never mind")
  tab.press(each("escape", "ctrl+z"))
  expect not tab.is_visible("Never mind")
}

test "the arrows go left and up too, and stop at the edge" {
  tab = open_tab(seagull)
  tab.press_in(spot("Rose Landing 3"), "up")
  expect tab.is_focused(spot("Room 204"))
  for _ in 0..4 { tab.press("left") }
  expect tab.is_focused(spot("Room 201"))
}

test "the keys redo what was undone" {
  tab = open_tab(seagull)
  for key in ["d", "ctrl+z", "ctrl+shift+z"] { tab.press_in(spot("Room 201"), key) }
  expect shown(tab, "Room", [201]) == "Dev"
}

test "holding N down switches noting once" {
  tab = open_tab(seagull)
  tab.key_down("n")
  tab.key_repeat("n")
  tab.key_up("n")
  expect is_noting(tab)
}
