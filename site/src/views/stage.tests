import test_tabs { BrowserTab, css, open_tab }
import ../playing { house, run_drill, seagull, true_rooms }
import ../rules/setter
import ../rules/venues { Venue }

with test_tabs

test "each sign points at the side that goes first, and each landing has its own name" {
  tab = open_tab("/?hotel=gables&night=1")
  expect tab.texts(css(".plaque")) == ["Rose Landing", "Fern Landing"]

  // The sign's shape points left unless it's mirrored.
  expect tab.count(css(".sign[data-first=left] path[transform='scale(1 1)']")) == 2
  expect tab.count(css(".sign[data-first=right] path[transform='scale(-1 1)']")) == 1

  // That one hangs over the stairs to the Fern Landing, whose diagram agrees.
  sign = tab.bounding_box(css(".sign[data-first=right]"))
  stairs = tab.bounding_box("Send the Fern Landing queue back up")
  expect stairs.x <= sign.x < stairs.x + stairs.width
  tab.click("Send the Fern Landing queue back up")
  expect tab.texts(css(".signpost")) == ["FIRST ▶"]
}

// Whether the middle of something that `inner` matches is inside something that `outer` does.
fn is_within(tab: BrowserTab, inner: Str, outer: Str) -> Bool {
  frames = tab.bounding_boxes(outer)
  tab.bounding_boxes(inner).any(box => {
    (x, y) = (box.x + box.width / 2.0, box.y + box.height / 2.0)
    frames.any(it => it.x <= x <= it.x + it.width and it.y <= y <= it.y + it.height)
  })
}

test "in every hotel, each flight has its own sign, and each landing its own plaque" {
  set_time_limit(120s)
  venue = Venue.all[each(0..Venue.all.size)]
  building = setter.set(venue, 1).clues.hotel
  tab = open_tab("/?hotel={venue.name}&night=1")
  expect tab.count(css(".sign")) == building.landings.size
  for at, landing in building.landings {
    name = building.landing_name(at)
    stairs = "Send the {name} queue back up"
    expect is_within(tab, css(".sign[data-first={landing.first.name}]"), stairs)
    expect name == "Street"
      or is_within(tab, css(".plaque", text: name), css("[data-spot^='{name}']"))

    tab.click(stairs)
    expect tab.texts(css(".signpost"))
      == [if landing.first == :left { "◀ FIRST" } else { "FIRST ▶" }]
    tab.click("Cancel")
  }
}

test "doors and places show their numbers, in the plan and in its replay" {
  tab = open_tab(seagull)
  expect tab.texts(css("[data-spot^='Street'] .caption"))
    == ["1 Edith", "2 Kofi", "3", "4 Ada", "5 Dev", "6"]
  expect tab.texts(css("[data-spot^='Rose'] text")) == ["5", "4", "3", "2", "1"]

  numbers = [101, 102, 103, 201, 202, 203, 204, 205]
  for number in numbers {
    expect tab.texts(css("[data-spot='Room {number}'] text")) == ["{number}"]
  }

  house(tab, true_rooms)
  run_drill(tab)
  for number in numbers {
    expect tab.texts(css("[data-trace='Room {number}'] > text")) == ["{number}"]
  }

  expect numbers.filter(number => tab.has_text(css("[data-trace='Room {number}']"), "VACANT"))
    == [203, 205]
}
