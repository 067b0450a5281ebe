import test_tabs { BrowserTab, css, open_tab }
import ../playing { house, run_drill, seagull, true_rooms }

with test_tabs

fn links_cover(tab: BrowserTab, selector: Str) -> Bool {
  links = tab.bounding_boxes(css(".onward a"))
  tab.bounding_boxes(css(selector)).any(box => links.any(link => link.overlaps(box)))
}

test "on a phone, the links to more puzzles don't lie over the guests' names" {
  tab = open_tab(seagull)
  tab.resize(360, 740)
  house(tab, true_rooms)
  run_drill(tab)
  expect not links_cover(tab, ".name")
}
