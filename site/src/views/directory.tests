import test_tabs { css, open_tab, wait }
import ../playing { house, marks, place, run_drill, seagull, spot, status, true_rooms }

with test_tabs

test "leaving for another hotel takes nothing along, and Back finds the marks again" {
  tab = open_tab(seagull)
  place(tab, "Kofi", "Room 101")
  tab.click("Ask the porter")
  tab.click(spot("Street 1"))
  tab.click("Hotels")
  tab.click(css("a.venue-slippers"))
  expect tab.texts(css("h2")) == ["The Two Slippers, night 1"]
  expect status(tab).starts_with("Pick a guest") and tab.is_disabled("Undo")
  tab.back()
  expect marks(tab, "Room", [101]) == "Kofi"
}

test "a solved night is counted once, and isn't offered again" {
  tab = open_tab(seagull)
  house(tab, true_rooms)
  run_drill(tab)
  tab.click("Play again")
  tab.click("Skip to the end")
  tab.click("On to Hotel Marmalade")
  expect tab.address() == "/?hotel=marmalade&night=1" and tab.is_disabled("Sound the alarm")

  tab.click("Hotels")
  expect tab.texts(css(".tally")) == ["1 solved"]
  expect tab.texts(css(".listing.venue-seagull small")) == ["8 rooms, 2 vacant"]
  tab.click(css("a.venue-seagull"))
  expect tab.texts(css("h2")) == ["The Seagull, night 2"]
  tab.click("Hotels")
  tab.click("Another night here")
  expect tab.texts(css("h2")) == ["The Seagull, night 3"]
}

test "leaving in the middle of a winning replay doesn't stamp the next night" {
  tab = open_tab(seagull)
  tab.set_frame_rate(5)
  house(tab, true_rooms)
  tab.click("Sound the alarm")
  tab.click("Hotels")
  tab.click("Another night here")
  wait(15s)
  expect status(tab).starts_with("Pick a guest") and not tab.is_visible(css(".stamp"))
}
