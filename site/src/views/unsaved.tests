import random
import test_tabs { BrowserTab, css, open_blank_tab, open_tab, wait }
import ../playing {
  choose_another_night, house, note, place, run_drill, seagull, shown, spot, tick, true_rooms,
  type_on, work,
}

with test_tabs

const warning = css("[role=alert]", showing: "couldn't be saved")

// Leaves Kofi saved in 101, and Ada unsaved in 102.
fn run_out_of_room(tab: BrowserTab) {
  place(tab, "Kofi", "Room 101")
  tab.set_storage_full(true)
  expect not tab.is_visible(warning)
  place(tab, "Ada", "Room 102")
  wait(8s)
  if tab.is_visible("Dismiss") { tab.click("Dismiss") }
  expect tab.is_visible(warning)
  tab.set_storage_full(false)
}

test "a tab says that work is unsaved until it has been saved" {
  tab = open_tab(seagull)
  run_out_of_room(tab)
  place(tab, "Basil", "Room 103")
  expect not tab.is_visible(warning)
  tab.reload()
  expect shown(tab, "Room", [101, 102, 103]) == "Kofi Ada Basil"
}

test "a tab that had heard another's save before its storage filled up saves again" {
  tab = open_tab(seagull)
  place(open_tab(seagull), "Dev", "Room 201")
  expect shown(tab, "Room", [201]) == "Dev"
  tab.set_storage_full(true)
  place(tab, "Kofi", "Room 101")
  expect tab.has_text(warning, "Unsaved")
  tab.set_storage_full(false)
  place(tab, "Ada", "Room 102")
  expect not tab.is_visible(warning)
  tab.reload()
  expect shown(tab, "Room", [201, 101, 102]) == "Dev Kofi Ada"
}

test "a tab that can't save because another has saved first goes on saying so" {
  set_time_limit(120s)
  tab = open_tab(seagull)
  run_out_of_room(tab)
  place(open_tab(seagull), "Dev", "Room 201")
  place(tab, "Basil", "Room 103")
  tick(tab, 1)
  expect tab.is_visible(warning)
  tab.reload()
  expect shown(tab, "Room", [101, 201]) == "Kofi Dev" and not tab.is_visible(warning)
}

fn make_a_change(tab: BrowserTab, edit rng: random.Rng) {
  title = "Room {101 + rng.below(2)}"
  match rng.below(5) {
    0 => type_on(tab, title, "x")
    1 => note(tab, title, "h")
    2 => tick(tab, 1)
    3 => tab.press_in(spot(title), "delete")
    else => tab.press("ctrl+z")
  }
}

// The other tab's saves all work, so it shows what a reload would.
test "whatever happens to the storage, a tab's work is either saved or said not to be" {
  set_time_limit(120s)
  var rng = random.new(each(1, 2, 3))
  (tab, other) = (open_tab(seagull), open_tab(seagull))
  var is_full = false, has_company = false
  for step in 0..30 {
    if rng.below(3) == 0 {
      is_full = not is_full
      tab.set_storage_full(is_full)
    }

    if step >= 20 and not is_full and rng.below(2) == 0 {
      has_company = true
      make_a_change(other, edit rng)
    }

    before = work(tab)
    make_a_change(tab, edit rng)
    if tab.is_visible("Dismiss") { tab.click("Dismiss") }
    after = work(tab)
    expect tab.is_visible(warning) or after == work(other)
    if after != before and not is_full and not has_company { expect not tab.is_visible(warning) }
  }
}

test "a stamp can be unsaved too, but looking around leaves nothing to save" {
  set_time_limit(120s)
  tab = open_tab(seagull)
  house(tab, true_rooms)
  tab.set_storage_full(true)
  choose_another_night(tab)
  tab.press_in(spot("Room 101"), "delete")
  tab.back()
  expect not tab.is_visible(warning)
  run_drill(tab)
  expect tab.is_visible(warning)
}

test "the warning is in sight at each end of the page, and covers no control" {
  set_time_limit(120s)
  (venue, width, height) = each(
    ("seagull", 1280, 800),
    ("seagull", 320, 568),
    ("seagull", 390, 664),
    ("insomnia", 390, 844),
  )

  tab = open_blank_tab()
  tab.resize(width, height)
  tab.visit("/?hotel={venue}&night=1")
  tab.set_storage_full(true)
  tick(tab, 1)
  for distance in [-2000.0, 2000.0] {
    tab.scroll_by(css(".notebook h2"), 0.0, distance)
    box = tab.bounding_box(warning)
    expect box.y >= -0.5 and box.y + box.height <= F64(height) + 0.5
    expect box.x >= 0.0 and box.x + box.width <= F64(width)
    expect not tab.bounding_boxes(css("button, label")).any(control => control.overlaps(box))
  }
}
