import test_tabs { BrowserTab, css, open_tab }
import ../playing { house, run_drill, seagull, true_rooms }
import ../rules/setter
import ../rules/venues { Venue }

with test_tabs

fn links_cover(tab: BrowserTab, selector: Str) -> Bool {
  links = tab.bounding_boxes(css(".onward a"))
  tab.bounding_boxes(css(selector)).any(box => links.any(link => link.overlaps(box)))
}

test "on a phone, the links to more puzzles don't lie over the guests' names" {
  tab = open_tab(seagull)
  tab.resize(360, 740)
  house(tab, true_rooms)
  run_drill(tab)
  expect not links_cover(tab, ".name")
}

test "in any window, the links to more puzzles cover nothing of the result" {
  set_time_limit(120s)
  venue = Venue.all[each(0..Venue.all.size)]
  tab = open_tab("/?hotel={venue.name}&night=1")
  playing.solve(tab, setter.set(venue, 1))
  run_drill(tab)
  for (width, height) in [(320, 600), (390, 800), (800, 360), (1000, 450), (1280, 800)] {
    tab.resize(width, height)
    expect not links_cover(tab, ".name, [data-walker], .desk, .notebook")
  }
}
