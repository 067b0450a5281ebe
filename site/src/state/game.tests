import test_tabs { css, open_tab }
import ../playing {
  choose_another_night, house, note, place, rub_out_everything, run_drill, seagull, shown, spot,
  tick, ticked, true_rooms, work,
}

with test_tabs

test "rubbing out everything asks first, takes the ticks too, and is one step to undo" {
  tab = open_tab(seagull)
  place(tab, "Dev", "Room 201")
  tick(tab, 1)
  tab.click("Rub out everything")
  if each(true, false) { tab.click("Cancel") } else { tab.press("escape") }
  expect work(tab) == "Room 201: Dev; ticks [1]" and tab.count(css("dialog")) == 0
  rub_out_everything(tab)
  expect work(tab) == "ticks []" and tab.is_disabled("Rub out everything")
  tab.click("Undo")
  tab.reload()
  expect work(tab) == "Room 201: Dev; ticks [1]"
}

test "ticks alone can be rubbed out, and each Undo brings back those of its own step" {
  tab = open_tab(seagull)
  for row in [1, 2] { tick(tab, row) }
  rub_out_everything(tab)
  for row in [2, 3] { tick(tab, row) }
  rub_out_everything(tab)
  for (step, left) in [("Undo", "[2 3]"), ("Undo", "[1 2 3]"), ("Redo", "[3]"), ("Redo", "[]")] {
    tab.click(step)
    expect ticked(tab) == left
  }

  tab.reload()
  expect ticked(tab) == "[]"
}

test "Undo and Redo leave the ticks that were made since, in any tab" {
  set_time_limit(120s)
  (tab, other) = (open_tab(seagull), open_tab(seagull))
  place(tab, "Dev", "Room 201")
  tick(tab, 1)
  tab.click("Undo")
  expect work(tab) == "ticks [1]"
  tab.click("Redo")
  rub_out_everything(tab)
  tick(other, 3)
  tab.click("Undo")
  expect work(tab) == "Room 201: Dev; ticks [1 3]" and work(other) == "Room 201: Dev; ticks [1 3]"
  tab.click("Redo")
  expect work(tab) == "ticks [3]" and work(other) == "ticks [3]"
}

test "Undo and Redo change just the ticks that their own step rubbed out" {
  tab = open_tab(seagull)
  tick(tab, 1)
  rub_out_everything(tab)
  tab.click("Undo")
  expect work(tab) == "ticks [1]"
  for row in [1, 2] { tick(tab, row) }
  tab.click("Redo")
  expect work(tab) == "ticks [2]"
  tab.click("Undo")
  expect work(tab) == "ticks [1 2]"
  place(tab, "Dev", "Room 201")
  for step in ["Undo", "Redo"] { tab.click(step) }
  expect work(tab) == "Room 201: Dev; ticks [1 2]" and tab.is_disabled("Redo")
}

test "a mark that's made after rubbing out everything is undone and redone without its ticks" {
  tab = open_tab(seagull)
  tick(tab, 1)
  rub_out_everything(tab)
  place(tab, "Dev", "Room 201")
  tab.click("Undo")
  expect work(tab) == "ticks []"
  tick(tab, 1)
  tab.click("Redo")
  expect work(tab) == "Room 201: Dev; ticks [1]"
}

test "rubbing out the same tick twice is two steps, and a move that changes nothing is none" {
  tab = open_tab(seagull)
  for _ in 0..2 {
    tick(tab, 1)
    rub_out_everything(tab)
  }

  tab.press_in(spot("Room 201"), "delete")
  for is_last in [false, true] {
    tab.click("Undo")
    expect work(tab) == "ticks [1]" and tab.is_disabled("Undo") == is_last
    tick(tab, 1)
  }
}

test "rubbing out everything leaves the stamp, and other nights" {
  set_time_limit(120s)
  tab = open_tab("/?hotel=seagull&night=7")
  tab.press_in(spot("Room 201"), "d")
  tick(tab, 2)
  tab.visit(seagull)
  house(tab, true_rooms)
  run_drill(tab)
  tab.click("Back to the plan")
  rub_out_everything(tab)
  tab.reload()
  expect work(tab) == "ticks []" and tab.is_visible(css(".stamp"))
  tab.visit("/?hotel=seagull&night=7")
  expect work(tab) == "Room 201: Dev; ticks [2]"
}

test "a question that's left by Back rubs out neither night" {
  set_time_limit(120s)
  tab = open_tab(seagull)
  tick(tab, 1)
  choose_another_night(tab)
  tick(tab, 2)
  tab.click("Rub out everything")
  tab.back()
  expect ticked(tab) == "[1]" and tab.count(css("dialog")) == 0
  tab.forward()
  expect ticked(tab) == "[2]"
}

test "rubbing out everything takes hidden notes too, and one Undo brings all back" {
  set_time_limit(120s)
  tab = open_tab(seagull)
  note(tab, "Room 201", "h")
  place(tab, "Dev", "Room 201")
  tick(tab, 1)
  rub_out_everything(tab)
  expect work(tab) == "ticks []" and tab.is_disabled("Rub out everything")
  tab.click("Undo")
  expect work(tab) == "Room 201: Dev; ticks [1]"
  tab.press_in(spot("Room 201"), "delete")
  expect work(tab) == "Room 201: blank, maybe Hana; ticks [1]"
}

test "rubbing out everything is saved, notes and all, and so is undoing it" {
  tab = open_tab(seagull)
  place(tab, "Dev", "Room 201")
  note(tab, "Room 202", "h")
  rub_out_everything(tab)
  is_undone = each(false, true)
  if is_undone { tab.click("Undo") }
  tab.reload()
  expect shown(tab, "Room", [201, 202])
    == if is_undone { "Dev blank, maybe Hana" } else { "blank blank" }
}
