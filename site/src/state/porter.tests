import test_tabs { BrowserTab, css, open_tab }
import ../playing { house, note, place, reads, seagull, shown, spot, status, true_rooms, type_on }
import ../rules/setter
import ../rules/spots

with test_tabs

// The titles of the spots that glow at The Seagull, with the rooms first.
fn glowing(tab: BrowserTab) -> List<Text> {
  clues = setter.set(:seagull, 1).clues
  titles = spots.all(clues).map(it => it.title(clues)).sorted()
  found = titles.filter(title => tab.count(css(".hinted[data-spot='{title}']")) == 1)
  expect tab.count(css(".spot.hinted")) == found.size
  found
}

test "a hint shows which statement settles which spots, and can be followed by hand" {
  tab = open_tab(seagull)
  tab.click("Ask the porter")

  // Two vacancies can't empty the top floor, and the left goes first.
  expect status(tab).starts_with("The list, the signs and any marks of yours are enough")
  expect tab.name_of(css(".spot.hinted")) == "Rose Landing 1: blank"
  place(tab, "Edith", "Rose Landing 1")
  tab.click("Ask the porter")

  // Dev was fifth outside, so the Rose Landing had the first, third and fifth, and nobody else.
  expect status(tab) == "Try Dev's highlighted statement. It settles the 5 glowing spots."
  expect tab.texts(css(".statements .hinted p"))
    == ["Dev: I was last in the queue on the Rose Landing."]
  place(tab, "Dev", "Rose Landing 3")
  expect tab.count(css(".spot.hinted")) == 4
  tab.click("Show me")
  expect shown(tab, "Rose Landing", [1, 2, 3, 4, 5]) == "Edith blank Dev nobody nobody"
  expect shown(tab, "Room", [101, 102, 103]) == "Kofi Ada blank"
  expect tab.count(css(".hinted")) == 0
}

test "a mistake is pointed out first, and the porter leaves once it's mended" {
  tab = open_tab(seagull)
  place(tab, "Dev", "Room 201")
  tab.click(spot("Room 204"))
  tab.click("Ask the porter")
  expect status(tab) == "The porter coughs: the glowing spot can't be right."
  expect tab.name_of(css(".spot.hinted")) == "Room 204: vacant"
  tab.click(if each(true, false) { spot("Room 204") } else { "Rub out" })
  expect shown(tab, "Room", [201, 204]) == "Dev blank" and tab.is_visible("Ask the porter")
}

test "the porter has no hint for a finished plan" {
  tab = open_tab(seagull)
  house(tab, true_rooms)
  tab.click("Ask the porter")
  expect status(tab) == "The porter has nothing to add. Sound the alarm!"
}

test "a player who ignores a hint and fills every room is offered the alarm" {
  tab = open_tab(seagull)
  tab.click("Ask the porter")
  house(tab, true_rooms)
  expect tab.is_enabled("Sound the alarm")
}

test "a hint is withdrawn when a mark that it rested on goes" {
  tab = open_tab(seagull)
  tab.click(spot("Room 203"))
  tab.click(spot("Room 205"))
  tab.click("Ask the porter")

  // Both vacancies are marked, and that's all that puts Edith in 204.
  expect tab.is_visible(css(".hinted[data-spot='Room 204']"))
  place(tab, "Hana", "Street 3")
  expect tab.is_visible(css(".hinted[data-spot='Room 204']"))
  tab.press_in(spot("Room 205"), each("delete", "k"))
  expect tab.count(css(".hinted")) == 0 and tab.is_visible("Ask the porter")
}

test "a hint outlasts another tab's note, but not its rubbing out a mark" {
  (tab, other) = (open_tab(seagull), open_tab(seagull))
  for title in ["Room 203", "Room 205"] { tab.click(spot(title)) }
  tab.click("Ask the porter")
  settled: List<Text> = [
    "Room 101", "Room 102", "Room 201", "Room 204", "Rose Landing 1", "Rose Landing 3",
    "Rose Landing 4", "Rose Landing 5",
  ]

  expect glowing(tab) == settled
  note(other, "Room 201", "d")
  expect reads(tab, "Room 201") == "Room 201: blank, maybe Dev" and glowing(tab) == settled
  other.press_in(spot("Room 205"), "delete")
  expect tab.count(css(".hinted")) == 0 and tab.is_visible("Ask the porter")
}

test "one mistake still glows after another is mended" {
  tab = open_tab(seagull)
  tab.click(spot("Room 201"))
  tab.click(spot("Room 204"))
  tab.click("Ask the porter")
  expect status(tab) == "The porter coughs: the 2 glowing spots can't be right."
  tab.click(spot("Room 201"))
  expect tab.name_of(css(".spot.hinted")) == "Room 204: vacant"
}

test "a hint of two statements highlights both" {
  tab = open_tab("/?hotel=seagull&night=7")
  for _ in 0..3 {
    tab.click("Ask the porter")
    tab.click("Show me")
  }

  tab.click("Ask the porter")
  expect status(tab)
    == "Put together the highlighted statements from Dev and Gus. They settle the 2 glowing spots."
  expect tab.texts(css(".statements .hinted b")) == ["Dev:", "Gus:"]
}

// Whether the middle of a glowing spot is on a phone's screen.
fn shows_a_glow(tab: BrowserTab) -> Bool {
  tab.bounding_boxes(css(".spot.hinted")).any(box => {
    0.0 < box.x + box.width / 2.0 < 360.0 and 0.0 < box.y + box.height / 2.0 < 740.0
  })
}

test "on a phone, a mistake at the far end of a wide hotel is brought into sight" {
  tab = open_tab("/?hotel=gables&night=1")
  tab.resize(360, 740)
  tab.press_in(spot("Room 201"), "h")
  tab.reload()
  tab.click("Ask the porter")
  expect status(tab) == "The porter coughs: the glowing spot can't be right."
  expect shows_a_glow(tab)
}

test "on a phone, one of a hint's spots is in sight for as long as any is left" {
  set_time_limit(120s)
  tab = open_tab("/?hotel=gables&night=1")
  tab.resize(360, 740)
  for number in [201, 210] {
    tab.press_in(spot("Room {number}"), if number == 201 { "h" } else { "f" })
  }

  tab.click("Ask the porter")
  for number in [201, 210] {
    expect shows_a_glow(tab)
    tab.press_in(spot("Room {number}"), "delete")
  }

  while tab.is_disabled("Sound the alarm") {
    tab.click("Ask the porter")
    expect shows_a_glow(tab)
    tab.click("Show me")
  }
}

test "the porter takes wrong marks first, then wrong notes, and then gives his usual hint" {
  set_time_limit(120s)
  tab = open_tab(seagull)
  for (number, letters) in [(102, "ee"), (204, "eekk"), (205, "xx"), (201, "b")] {
    note(tab, "Room {number}", letters)
  }

  place(tab, "Ada", "Room 101")
  tab.click("Ask the porter")
  expect glowing(tab) == ["Room 101"]
  tab.click("Rub out")
  tab.click("Ask the porter")
  expect glowing(tab) == ["Room 204", "Room 205"]
  expect status(tab) == "The porter coughs: a note on each of the 2 glowing spots can't be right."
  tab.click("Rub out")
  expect shown(tab, "Room", [102, 204]) == "blank, not Edith blank, not Kofi"
  expect shown(tab, "Room", [205, 201]) == "blank blank, maybe Basil"

  tab.click("Ask the porter")
  expect glowing(tab) == ["Rose Landing 1"]
  tab.click("Notes")
  place(tab, "Dev", "Rose Landing 1")
  expect glowing(tab) == ["Rose Landing 1"] and status(tab).starts_with("Noting Dev. The list,")
  tab.click("Show me")
  expect reads(tab, "Rose Landing 1") == "Rose Landing 1: Edith"
  tab.click("Undo")
  expect reads(tab, "Rose Landing 1") == "Rose Landing 1: blank, maybe Dev"
}

test "wrong notes spoil neither a right plan nor its replay" {
  tab = open_tab(seagull)
  note(tab, "Room 204", "ee")
  note(tab, "Room 205", "xx")

  // A hint about the notes doesn't stand in the way either.
  if each(false, true) { tab.click("Ask the porter") }
  house(tab, true_rooms)
  tab.click("Ask the porter")
  expect status(tab) == "The porter has nothing to add. Sound the alarm!"
  expect tab.count(css(".jotting")) == 1
  tab.click("Sound the alarm")
  expect tab.count(css(".jotting")) == 0
  tab.click("Skip to the end")
  expect status(tab).starts_with("All present and correct!") and tab.is_visible(css(".stamp"))
  tab.click("Back to the plan")
  expect reads(tab, "Room 205") == "Room 205: blank, not vacant"
}

test "a spot stops glowing once its wrong note is gone or hidden, and a hidden one is kept" {
  tab = open_tab(seagull)
  note(tab, "Room 204", "ee")
  note(tab, "Room 205", "xx")
  tab.click(spot("Room 203"))
  tab.click("Ask the porter")

  // Neither another note nor the loss of a mark makes any difference.
  note(tab, "Room 204", "k")
  tab.click(spot("Room 203"))
  expect glowing(tab) == ["Room 204", "Room 205"]
  (title, letters, left) = each(
    ("Room 204", "nen", "blank, maybe Kofi"),
    ("Room 204", "h", "blank, maybe Kofi, not Edith"),
    ("Room 201", "e", "blank, maybe Kofi, not Edith"),
  )

  type_on(tab, title, letters)
  expect glowing(tab) == ["Room 205"]
  expect status(tab) == "The porter coughs: a note on the glowing spot can't be right."
  tab.click("Rub out")
  tab.press_in(spot(title), "delete")
  expect shown(tab, "Room", [204, 205]) == "{left} blank"
}

test "the porter ignores a hidden note, and leaves when the last wrong one goes" {
  tab = open_tab(seagull)
  note(tab, "Room 204", "ee")
  note(tab, "Room 205", "xx")
  place(tab, "Edith", "Room 204")
  tab.click("Ask the porter")
  expect glowing(tab) == ["Room 205"]
  note(tab, "Room 205", "x")
  expect glowing(tab).is_empty() and tab.is_visible("Ask the porter")
}

// What's announced of the hint, besides the porter's own words.
fn announced(tab: BrowserTab) -> Text { tab.texts(css(".desk [aria-live]")).join("") }

fn is_spoken_of(tab: BrowserTab, title: Str) -> Bool {
  tab.attribute(spot(title), "aria-description") == "The porter means this."
}

test "a screen reader is told which marks are wrong, until the porter is thanked" {
  tab = open_tab(seagull)
  place(tab, "Ada", "Room 101")
  place(tab, "Kofi", "Room 102")
  tab.click("Ask the porter")
  expect announced(tab) == "The porter means Room 101, Room 102."
  expect [101, 102, 103].filter(number => is_spoken_of(tab, "Room {number}")) == [101, 102]
  tab.click("Thank you")
  expect not tab.has_text(css("body"), "porter means") and not is_spoken_of(tab, "Room 101")
  expect tab.count(css(".hinted")) == 0
}

test "a screen reader is told which spots and which statement a hint means, as it shrinks" {
  tab = open_tab(seagull)
  note(tab, "Room 201", "dhh")
  place(tab, "Edith", "Rose Landing 1")
  tab.click("Ask the porter")
  said = "Dev: I was last in the queue on the Rose Landing."
  rooms = "The porter means Room 101, Room 102"
  expect announced(tab) == "{rooms}, Rose Landing 3, Rose Landing 4, Rose Landing 5. {said}"
  expect tab.name_of(css(".statements li:first-child input")) == "{said} The porter means this."
  place(tab, "Dev", "Rose Landing 3")
  expect announced(tab) == "{rooms}, Rose Landing 4, Rose Landing 5. {said}"
}

// Checks that what's spoken of is just what glows, and returns how many statements that includes.
fn compare_with_glow(tab: BrowserTab) -> Int {
  clues = setter.set(:seagull, 7).clues
  lit = spots.all(clues)
    .map(it => it.title(clues))
    .filter(title => { tab.count(css(".hinted[data-spot='{title}']")) == 1 })

  cited = tab.texts(css(".statements .hinted p"))
  expect announced(tab)
    == if lit.is_empty() { "" } else { (["The porter means {lit.join(", ")}."] + cited).join(" ") }
  expect tab.count(css("[aria-description]")) == lit.size
  expect lit.all(title => is_spoken_of(tab, title))
  expect tab.count(css(".statements li", showing: "The porter means this.")) == cited.size
  expect tab.count(css(".statements .hinted", showing: "The porter means this.")) == cited.size
  cited.size
}

test "with every kind of hint, a screen reader is told of just what glows" {
  set_time_limit(120s)
  tab = open_tab("/?hotel=seagull&night=7")
  answer = setter.set(:seagull, 7)
  for room, sleeper in answer.solution {
    if sleeper is none { note(tab, Spot.room(room).title(answer.clues), "xx") }
  }

  type_on(tab, "Rose Landing 1", "x")
  var statement_counts = Set<Int>()
  for button in ["Rub out", "Rub out", "Show me", "Show me", "Show me", "Show me"] {
    tab.click("Ask the porter")
    statement_counts.add(compare_with_glow(tab))

    // The glow outlasts the porter's words while a guest is in hand.
    tab.click("Unlisted: {answer.clues.unlisted()[0].title}")
    _ = compare_with_glow(tab)
    for label in ["Never mind", button] { tab.click(label) }
    expect announced(tab) == "" and compare_with_glow(tab) == 0
  }

  expect statement_counts.size == 3
}
