import test_tabs { BrowserTab, css, open_tab, wait }
import ../playing { marks, place, seagull, tick }

with test_tabs

const warning = css("[role=alert]", showing: "couldn't be saved")

// Leaves Kofi saved in 101, and Ada unsaved in 102.
fn run_out_of_room(tab: BrowserTab) {
  place(tab, "Kofi", "Room 101")
  tab.set_storage_full(true)
  expect not tab.is_visible(warning)
  place(tab, "Ada", "Room 102")
  wait(8s)
  if tab.is_visible("Dismiss") { tab.click("Dismiss") }
  expect tab.is_visible(warning)
  tab.set_storage_full(false)
}

test "a tab says that work is unsaved until it has been saved" {
  set_time_limit(120s)
  tab = open_tab(seagull)
  run_out_of_room(tab)
  place(tab, "Basil", "Room 103")
  expect not tab.is_visible(warning)
  tab.reload()
  expect marks(tab, "Room", [101, 102, 103]) == "Kofi Ada Basil"
}

test "a tab that can't save because another has saved first goes on saying so" {
  set_time_limit(120s)
  tab = open_tab(seagull)
  run_out_of_room(tab)
  place(open_tab(seagull), "Dev", "Room 201")
  place(tab, "Basil", "Room 103")
  tick(tab, 1)
  expect tab.is_visible(warning)
  tab.reload()
  expect marks(tab, "Room", [101, 201]) == "Kofi Dev" and not tab.is_visible(warning)
}
