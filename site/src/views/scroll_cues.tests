import test_tabs { BrowserTab, css }
import ../playing { choose, on_phone }

with test_tabs

fn cues(tab: BrowserTab) -> (Bool, Bool) {
  (tab.is_visible(css(".cue.left")), tab.is_visible(css(".cue.right")))
}

test "a wide hotel has a cue at each side where more is hidden" {
  set_time_limit(120s)
  tab = on_phone("/?hotel=insomnia&night=1")
  expect cues(tab) == (true, true)
  tab.scroll_by(css("#stage"), -2000.0, 0.0)
  expect cues(tab) == (false, true)
  tab.scroll_by(css("#stage"), 30.0, 0.0)
  expect cues(tab) == (true, true)
  tab.scroll_by(css("#stage"), 2000.0, 0.0)
  expect cues(tab) == (true, false)
  tab.resize(1280, 800)
  expect cues(tab) == (false, false)

  // The browser goes back to where it was scrolled.
  tab.resize(390, 800)
  expect tab.bounding_box(css("#scene")).x < -250.0 and cues(tab) == (true, false)

  choose(tab, "slippers")
  expect cues(tab) == (false, false)
}

test "a finger on a cue presses the door that's under it" {
  set_time_limit(120s)
  tab = on_phone("/?hotel=insomnia&night=1")
  for side in ["left", "right"] {
    cue = tab.bounding_box(css(".cue.{side}"))
    middle = cue.x + cue.width / 2.0
    door = tab.bounding_boxes(css("[data-spot^='Room']"))
        .first_where(box => box.x < middle < box.x + box.width)
      else panic("no door is under it")
    tab.finger_down(css("body"), middle, door.y + door.height / 2.0)
    tab.finger_up()
  }

  expect tab.count(css("[aria-label$=': vacant']")) == 2
}
