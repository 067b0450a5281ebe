import test_tabs { css, open_blank_tab, open_tab }
import ../playing {
  Move, house, make_a_start, place, rub_out_everything, seagull, shown, spot, status, true_rooms,
}

with test_tabs

test "the porter doesn't go on approving a plan that has been rubbed out" {
  tab = open_tab(seagull)
  house(tab, true_rooms)
  tab.click("Ask the porter")
  rub_out_everything(tab)
  expect status(tab).starts_with("Pick a guest")
}

test "a guest can't be rubbed out of a room that another tab has given to someone else" {
  (one, two) = (open_tab(seagull), open_tab(seagull))
  place(one, "Dev", "Room 201")
  one.click(spot("Room 201"))
  expect one.is_visible("Rub out")
  place(two, "Hana", "Room 201")
  expect status(one) == "5 guests still need a room."
}

test "however the marks change, the desk then says what it would of a fresh visit" {
  tab = open_tab(seagull)
  make_a_start(tab)
  tab.click(spot("Street 3"))
  expect status(tab).starts_with("Somebody stood there.")

  Move.all[each(0..Move.all.size)].make(tab)
  said = status(tab)
  tab.reload()
  expect said == status(tab)
}

test "a refused move is explained while a hint is up" {
  tab = open_tab(seagull)
  tab.click("Ask the porter")
  place(tab, "Ada", "Street 3")
  expect status(tab).contains("The clerk's list doesn't allow Ada there.")
}

test "each refusal is given in the same words with either kind of hint, and the hint stays" {
  tab = open_tab(seagull)
  if each(false, true) { tab.click(spot("Room 201")) }
  for key in ["a", "x"] {
    tab.press_in(spot("Street 3"), key)
    refusal = status(tab)
    tab.click("Ask the porter")
    hint = status(tab)
    tab.press_in(spot("Street 3"), key)
    expect status(tab) == "{refusal} {hint}"
    tab.click("Thank you")
  }
}

test "Undo and Redo stay in reach while a guest is in hand or a hint shows" {
  tab = open_tab(seagull)
  make_a_start(tab)
  tab.click(each("Unlisted: Hana", "Ask the porter"))
  (step, left) = each(("Undo", "blank blank"), ("Redo", "Dev Kofi"))
  tab.click(step)
  expect shown(tab, "Room", [201, 101]) == left
}

test "the bar's buttons share a line, and Notes keeps its place, whatever the bar shows" {
  tab = open_blank_tab()
  tab.add_touch_screen()
  tab.resize(each(360, 390, 600, 970, 1280), 800)
  tab.visit(seagull)
  place(tab, "Dev", "Room 201")
  first = tab.bounding_box("Notes")
  for target in [spot("Room 201"), "Notes", "Never mind", "Ask the porter", spot("Street 1")] {
    tab.click(target)
    notes = tab.bounding_box("Notes")
    expect notes.x == first.x and not tab.overflows_horizontally(css("html"))
    expect tab.bounding_boxes(css(".desk button")).all(box => (box.y - notes.y).abs() < 2.0)
  }
}
