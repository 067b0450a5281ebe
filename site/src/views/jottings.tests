import test_tabs { BrowserTab, css, open_tab }
import ../playing { note, on_phone, reads, seagull, spot, type_on }

with test_tabs

fn drawn(title: Str, part: Str) -> Text { css("[data-notes='{title}'] {part}") }

fn stays_inside(tab: BrowserTab, title: Str) -> Bool {
  frame = tab.bounding_box(spot(title))
  tab.bounding_boxes(drawn(title, "*")).all(box => {
    frame.x <= box.x
      and box.x + box.width <= frame.x + frame.width
      and frame.y <= box.y
      and box.y + box.height <= frame.y + frame.height
  })
}

test "a spot draws the notes that it shows, and picks out those on the guest in hand" {
  set_time_limit(120s)
  tab = open_tab(seagull)
  note(tab, "Room 203", "kkxeaa")
  note(tab, "Rose Landing 2", "k")
  expect tab.texts(drawn("Room 203", ".maybe")) == ["E", "–"]
  expect tab.texts(drawn("Room 203", ".denied")) == ["A", "K"]
  expect tab.count(css(".jotting.traced")) == 0 and tab.count(css(".more")) == 0
  tab.click(spot("Street 2"))
  expect tab.texts(css(".jotting.traced")) == ["K", "K"]
  tab.click(spot("Room 101"))
  expect tab.texts(drawn("Room 203", ".denied")) == ["A"]
}

test "on a phone, eleven notes stay inside their spot, and can all be read by touch" {
  set_time_limit(120s)
  tab = on_phone("/?hotel=insomnia&night=1")
  title = "Iris Landing 1"
  type_on(tab, title, "nabcdefgijkxx")
  names = ["Ada", "Basil", "Cleo", "Dev", "Edith", "Felix", "Gus", "Ivo", "June", "Kofi"]
  spoken = "{title}: blank, maybe {names.join(", maybe ")}, not nobody"
  expect reads(tab, title) == spoken and stays_inside(tab, title)
  expect tab.texts(drawn(title, "> *")) == ["A", "B", "C", "–", "+7"]
  tab.tap("Unlisted: June")
  expect tab.texts(drawn(title, "> *")) == ["A", "B", "C", "J", "+7"]

  // That's with noting on, and then off.
  for _ in 0..2 {
    tab.tap("All 11 notes on {title}")
    expect tab.texts(css("dialog p")) == ["maybe: {names.join(", ")}", "not: nobody"]
    tab.tap("Close")
    expect reads(tab, title) == spoken
    tab.tap("Notes")
  }

  // The middle of the spot can still be pressed.
  tab.tap(spot(title))
  expect reads(tab, title).ends_with("not June, not nobody")
}

test "any number of notes fit each kind of spot, and those that aren't drawn are counted" {
  set_time_limit(120s)
  tab = on_phone("/?hotel=insomnia&night=1")
  tab.press("n")
  (title, letters, room) = each(
    ("Room 402", "abcdefgijkx", 9),
    ("Fern Landing 5", "abcdefgijkx", 6),
    ("Street 3", "adgj", 4),
  )

  for count in 1..=letters.size {
    type_on(tab, title, letters[count - 1..count])
    boxes = tab.bounding_boxes(drawn(title, ".jotting"))
    expect stays_inside(tab, title) and boxes.all(box => box.width >= 12.0)
    if count <= room {
      expect boxes.size == count and tab.count(css(".more")) == 0
    } else {
      expect tab.texts(css(".more")) == ["+{count - boxes.size}"]
      expect not boxes.any(box => box.overlaps(tab.bounding_box(css(".more span"))))
    }
  }
}
