import random
import test_tabs { BrowserTab, css, open_tab, wait }
import ../playing { house, rooms, run_drill, seagull, status, true_rooms }

with test_tabs

fn walkers_from_left(tab: BrowserTab) -> Text {
  names: List<Text> = ["Ada", "Basil", "Dev", "Edith", "Hana", "Kofi"]
  var found = names.map(name => (tab.bounding_box(css("[data-walker={name}]")).x, name))
  found.sort_with((a, b) => a.0 < b.0)
  found.map(((_, name)) => name).join(" ")
}

test "the true plan plays out to the clerk's list" {
  tab = open_tab(seagull)
  tab.set_frame_rate(5)
  expect tab.is_disabled("Sound the alarm")
  house(tab, true_rooms)
  tab.click("Sound the alarm")
  expect status(tab) == "Down to the Rose Landing. They take turns, and the right goes first."
  expect tab.count(css(".ruling")) == 0
  wait(15s)
  expect status(tab).starts_with("All present and correct!")
  expect walkers_from_left(tab) == "Edith Kofi Hana Ada Dev Basil"
  expect tab.texts(css("[data-trace^='Rose'] .trace text")) == ["E", "H", "D"]
  expect tab.texts(css(".name")) == ["✓ Edith", "✓ Kofi", "Hana", "✓ Ada", "✓ Dev", "Basil"]
  expect tab.texts(css(".statements .ruling")) == ["✓", "✓", "✓"]
}

test "a misplaced vacancy fits the list, but Edith objects" {
  tab = open_tab(seagull)
  house(tab, [201, 202, 205, 101, 102, 103])
  run_drill(tab)
  expect status(tab) == "Not quite. That matches the list, but it contradicts 1 statement."
  expect tab.texts(css(".statements .ruling")) == ["✓", "✓", "✗"]
}

test "two neighbors in each other's rooms come out in the wrong places" {
  tab = open_tab(seagull)
  house(tab, [201, 202, 204, 102, 101, 103])
  run_drill(tab)
  expect status(tab) == "Not quite. That contradicts 2 lines of the list."
  expect walkers_from_left(tab) == "Edith Ada Hana Kofi Dev Basil"
  expect tab.texts(css(".roll .ruling")) == ["✓", "✗", "✗", "✓"]
}

test "a replay can be paused, wound and left, and the plan is as it was" {
  tab = open_tab(seagull)
  tab.set_frame_rate(5)
  house(tab, true_rooms)
  run_drill(tab)
  tab.click("Play again")
  tab.click("Pause")
  wait(20s)
  expect status(tab).starts_with("Down to the Rose Landing.")
  tab.type("Wind the replay", "5000")
  tab.press("right")
  expect tab.value("Wind the replay") == "5520" and status(tab).starts_with("Down to the Street.")
  tab.press("ctrl+z")
  tab.click("Play")
  tab.press("escape")
  wait(20s)
  expect rooms(tab) == "Dev Hana blank Edith blank Kofi Ada Basil"
}

test "someone who prefers less motion gets the verdict at once" {
  tab = open_tab(seagull)
  tab.set_reduced_motion(true)
  house(tab, true_rooms)
  tab.click("Sound the alarm")
  expect status(tab).starts_with("All present and correct!")
}

test "after a wrong drill, each guest in the street stands over their own name" {
  tab = open_tab(seagull)
  house(tab, [102, 201, 103, 204, 101, 205])
  run_drill(tab)
  expect tab.texts(css(".name")) == ["✗ Kofi", "✗ Ada", "Hana", "✗ Dev", "✗ Basil", "Edith"]
  expect tab.texts(css(".roll li:has(.wrong)")) == ["Edith✗", "Kofi✗", "Ada✗", "Dev✗"]
  expect status(tab) == "Not quite. That contradicts 4 lines of the list and 3 statements."
}

fn position(tab: BrowserTab, name: Str) -> Text? {
  tab.attribute(css("[data-walker={name}]"), "transform")
}

test "under any plan, a place shows the list's name until someone arrives, and then theirs" {
  var rng = random.new(each(0..4))
  tab = open_tab(seagull)
  house(tab, rng.sample([101, 102, 103, 201, 202, 203, 204, 205], 6))
  run_drill(tab)
  listed: List<Text> = ["Edith", "Kofi", "?", "Ada", "Dev", "?"]
  order = walkers_from_left(tab)
  standing = order.words().list().map(name => (name, position(tab, name)))

  // This winds back until the street is empty.
  loop {
    var expected = copy listed
    for place, (name, at_end) in standing {
      ruling = if listed[place] == "?" { "" } else if listed[place] == name { "✓ " } else { "✗ " }
      if position(tab, name) == at_end { expected[place] = "{ruling}{name}" }
    }

    expect tab.texts(css(".name")) == expected
    if expected == listed { break }
    tab.press_in("Wind the replay", "left")
  }
}
