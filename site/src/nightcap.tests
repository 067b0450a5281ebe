// The Nightcap, played in the page.
import test_tabs { BrowserTab, css, open_tab }
import ./playing {
  card, choose, deal, house_slippers, note, reads, run_drill, seagull, shown, spot, status,
}

with test_tabs

// Opens a night, having checked that both its signs point this way.
fn open_with_signs(number: Int, side: Str) -> BrowserTab {
  tab = open_tab("/?hotel=nightcap&night={number}")
  expect tab.count(css(".sign[data-first={side}]")) == 2
  tab
}

test "night 1 has seven rooms, one smudge, and a landing with four places" {
  tab = open_tab("/?hotel=nightcap&night=1")
  expect tab.texts(css("h2")) == ["The Nightcap, night 1"]
  expect tab.texts(css(".census")) == ["7 rooms, 6 guests, 1 vacancy"]
  expect tab.texts(css(".roll li")) == ["Ivo", "Hana", "June", "Felix", "Smudged", "Edith"]
  expect tab.count(css("[aria-label^='Unlisted: ']")) == 1 and tab.is_visible("Unlisted: Kofi")
  expect tab.texts(css("[data-spot^='Rose Landing'] text")) == ["1", "2", "3", "4"]
}

test "guests reach the street by their rooms and the signs, whoever is put where" {
  set_time_limit(120s)
  (number, side, initials, rooms_in_order) = each(
    (4, "left", "ACDGIL", [103, 202, 102, 203, 101, 201]),
    (4, "left", "LDIAGC", [103, 202, 102, 203, 101, 201]),
    (1, "right", "EFHIJK", [203, 103, 202, 101, 204, 201]),
  )

  tab = open_with_signs(number, side)
  for at, room in rooms_in_order { tab.press_in(spot("Room {room}"), initials[at..at + 1]) }
  housed = shown(tab, "Room", rooms_in_order)
  run_drill(tab)
  expect tab.texts(css(".name")).join(" ").replace("✓ ", "").replace("✗ ", "") == housed
}

test "the landing is dealt back to the two upper corridors, nearest rooms first" {
  tab = open_with_signs(4, "left")
  for at, key in ["l", "a", "i", "x"] { tab.press_in(spot("Rose Landing {at + 1}"), key) }
  deal(tab, "Rose Landing", "2 left, 1 right")
  expect shown(tab, "Room", [202, 203, 201, 204]) == "Lulu Ada Ivo blank"
}

test "the round leads from The Two Slippers, and the porter leads on to The Seagull" {
  set_time_limit(120s)
  tab = open_tab("/")
  expect tab.texts(css("h2")) == ["The Two Slippers, night 1"]
  house_slippers(tab)
  run_drill(tab)
  tab.click("On to The Nightcap")
  expect tab.address() == "/?hotel=nightcap&night=1"
  while tab.is_disabled("Sound the alarm") {
    for label in ["Ask the porter", "Show me"] { tab.click(label) }
  }

  run_drill(tab)
  expect status(tab).starts_with("All present and correct!") and tab.is_visible(css(".stamp"))
  tab.click("On to The Seagull")
  expect tab.address() == seagull
}

test "a note begins a night, where the hotel reopens after a reload" {
  tab = open_tab("/?hotel=nightcap&night=3")
  note(tab, "Room 204", "x")
  choose(tab, "slippers")
  tab.reload()
  expect card(tab, "nightcap") == "Night 3, begun"
  tab.visit("/?hotel=nightcap")
  expect tab.texts(css("h2")) == ["The Nightcap, night 3"]
  expect reads(tab, "Room 204") == "Room 204: blank, maybe vacant"
}
