import test_tabs { BrowserTab, css, open_tab, wait }
import ../playing {
  choose, choose_another_night, house, open_with, place, run_drill, seagull, shown, spot, status,
  true_rooms,
}

with test_tabs

test "leaving for another hotel takes nothing along, and Back finds the marks again" {
  tab = open_tab(seagull)
  place(tab, "Kofi", "Room 101")
  tab.click("Ask the porter")
  tab.click(spot("Street 1"))
  choose(tab, "slippers")
  expect tab.texts(css("h2")) == ["The Two Slippers, night 1"]
  expect status(tab).starts_with("Pick a guest") and tab.is_disabled("Undo")
  tab.back()
  expect shown(tab, "Room", [101]) == "Kofi"
}

test "a solved night is counted once, and isn't offered again" {
  tab = open_tab(seagull)
  house(tab, true_rooms)
  run_drill(tab)
  tab.click("Play again")
  tab.click("Skip to the end")
  tab.click("On to Hotel Marmalade")
  expect tab.address() == "/?hotel=marmalade&night=1" and tab.is_disabled("Sound the alarm")

  tab.click("Hotels")
  expect tab.texts(css(".tally")) == ["1 solved"]
  expect tab.texts(css(".listing.venue-seagull small")) == ["8 rooms, 2 vacant"]
  tab.click(css("a.venue-seagull"))
  expect tab.texts(css("h2")) == ["The Seagull, night 2"]
  choose_another_night(tab)
  expect tab.texts(css("h2")) == ["The Seagull, night 3"]
}

test "leaving in the middle of a winning replay doesn't stamp the next night" {
  tab = open_tab(seagull)
  tab.set_frame_rate(5)
  house(tab, true_rooms)
  tab.click("Sound the alarm")
  choose_another_night(tab)
  wait(15s)
  expect status(tab).starts_with("Pick a guest") and not tab.is_visible(css(".stamp"))
}

// Opens "Hotels" for a new player, or for one whose cards all have as much to say as they can.
fn open_directory(is_crowded: Bool, width: Int) -> BrowserTab {
  names = Venue.all.map(venue => `{"venue":"` + venue.name + `","number":`)
  solved = names.map(name => name + "1}").join(",")
  ticks = names.map(name => "[" + name + "999999},[0]]").join(",")
  save = `{"solved":[` + solved + `],"ticks":[` + ticks + "]}"
  tab = if is_crowded { open_with(save, "/") } else { open_tab("/") }
  tab.resize(width, 800)
  tab.click("Hotels")
  expect tab.count(css(".tally")) == if is_crowded { 7 } else { 0 }
  expect tab.count(css(".begun")) == if is_crowded { 7 } else { 0 }
  tab
}

const choices = ".listing, dialog footer > *"

test "the cards are in the round's order" {
  tab = open_directory(false, 1280)
  expect tab.texts(css(".listing b")) == [
    "The Two Slippers", "The Nightcap", "The Seagull", "Hotel Marmalade", "Twin Gables",
    "The Corkscrew", "Grand Insomnia",
  ]
  expect tab.texts(css(".listing:nth-child(2) > :not(svg)"))
    == ["The Nightcap", "7 rooms, 1 vacant", "Night 1"]
}

test "at 1280 by 800, all seven cards and both buttons show without scrolling" {
  tab = open_directory(each(false, true), 1280)
  (frame, boxes) = (tab.bounding_box(css("dialog")), tab.bounding_boxes(css(choices)))
  expect boxes.size == 9 and frame.y >= 0.0 and frame.y + frame.height <= 800.0
  expect boxes.all(box => frame.y <= box.y and box.y + box.height <= frame.y + frame.height)
  expect boxes.all(box => box.x >= 0.0 and box.x + box.width <= 1280.0)
  expect not tab.overflows_horizontally(css("dialog"))
}

test "on a phone, each card and button can be reached without scrolling sideways" {
  tab = open_directory(each(false, true), 390)
  boxes = tab.bounding_boxes(css(choices))
  expect boxes.size == 9 and boxes.all(box => box.x >= 0.0 and box.x + box.width <= 390.0)
  expect not tab.overflows_horizontally(css("dialog"))

  tab.scroll_by(css("dialog"), 0.0, 2000.0)
  last = tab.bounding_box("Close")
  expect last.y >= 0.0 and last.y + last.height <= 800.0
}
