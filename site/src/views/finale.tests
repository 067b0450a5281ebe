import test_tabs { BrowserTab, css, open_tab }
import ../playing { house, run_drill, seagull, solve, status, true_rooms, type_on }
import ../rules/setter
import ../rules/venues { Venue }

with test_tabs

test "the round's last hotel offers another night, and no hotel to go on to" {
  set_time_limit(120s)
  tab = open_tab("/?hotel=insomnia&night=1")
  initials = "kajdefgbci"
  for at, number in [102, 103, 202, 203, 302, 303, 401, 402, 403, 404] {
    type_on(tab, "Room {number}", initials[at..at + 1])
  }

  run_drill(tab)
  expect status(tab).starts_with("All present and correct!")
  expect tab.is_visible(css(".stamp")) and tab.texts(css(".onward a")) == ["Stay another night"]
  tab.click("Stay another night")
  expect tab.texts(css("h2")) == ["Grand Insomnia, night 2"]
}

fn links_cover(tab: BrowserTab, selector: Str) -> Bool {
  links = tab.bounding_boxes(css(".onward a"))
  tab.bounding_boxes(css(selector)).any(box => links.any(link => link.overlaps(box)))
}

test "on a phone, the links to more puzzles don't lie over the guests' names" {
  tab = open_tab(seagull)
  tab.resize(360, 740)
  house(tab, true_rooms)
  run_drill(tab)
  expect not links_cover(tab, ".name")
}

test "in any window, the links to more puzzles cover nothing of the result" {
  set_time_limit(120s)
  venue = Venue.all[each(0..Venue.all.size)]
  tab = open_tab("/?hotel={venue.name}&night=1")
  solve(tab, setter.set(venue, 1))
  run_drill(tab)
  for (width, height) in [(320, 600), (390, 800), (800, 360), (1000, 450), (1280, 800)] {
    tab.resize(width, height)
    expect not links_cover(tab, ".name, [data-walker], .desk, .notebook")
  }
}
