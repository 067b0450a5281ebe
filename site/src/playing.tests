// Steps that the page tests share.
//
// Each run of a test gets 30 seconds, and the page's own work counts. A test that takes over a few
// seconds here, as by setting a large puzzle or loading many pages, could pass that on a slow or
// busy machine. So it begins with `set_time_limit(120s)`, which Stet won't take from a helper.
import test_tabs { BrowserTab, css, open_blank_tab }
import ./rules/puzzle { Puzzle }

// Most tests play this night, which was solved by hand.
//
//   201 Dev, 202 Hana   [right goes first]   203 vacant, 204 Edith, 205 vacant
//   Rose Landing: Edith, Hana, Dev   [left goes first]   101 Kofi, 102 Ada, 103 Basil
//   Street: Edith, Kofi, Hana (smudged), Ada, Dev, Basil (smudged)
pub const seagull = "/?hotel=seagull&night=1"

pub fn open_with(saved_text: Str, address: Str) -> BrowserTab {
  tab = open_blank_tab()
  tab.store(:local, "roll-call", saved_text)
  tab.visit(address)
  tab
}

pub fn on_phone(address: Str) -> BrowserTab {
  tab = open_blank_tab()
  tab.add_touch_screen()
  tab.resize(390, 800)
  tab.visit(address)
  tab
}

// Goes to a hotel by its card.
pub fn choose(tab: BrowserTab, venue: Str) {
  tab.click("Hotels")
  tab.click(css("a.venue-{venue}"))
}

pub fn choose_another_night(tab: BrowserTab) {
  tab.click("Hotels")
  tab.click("Another night here")
}

// What a hotel's card says of its night, having checked that its link agrees.
pub fn card(tab: BrowserTab, venue: Str) -> Text {
  tab.click("Hotels")
  said = tab.texts(css("a.venue-{venue} .night")).join("")
  number = said.replace("Night ", "").cut(',').0
  expect tab.attribute(css("a.venue-{venue}"), "href") == "?hotel={venue}&night={number}"
  tab.click("Close")
  said
}

pub fn spot(title: Str) -> Text { css("[data-spot='{title}']") }

// What each of these spots shows, which is its mark, or else "blank" and any notes.
pub fn shown(tab: BrowserTab, row: Str, numbers: [Int]) -> Text {
  numbers
    .map(number => tab.name_of(spot("{row} {number}")).replace("{row} {number}: ", ""))
    .join(" ")
}

// A spot's whole spoken name.
pub fn reads(tab: BrowserTab, title: Str) -> Text { tab.name_of(spot(title)) }

pub fn is_noting(tab: BrowserTab) -> Bool { tab.attribute("Notes", "aria-pressed") == "true" }

// Types each of these letters on a spot.
pub fn type_on(tab: BrowserTab, title: Str, letters: Str) {
  for letter in letters.chars { tab.press_in(spot(title), "{letter}") }
}

// The same with noting turned on, and then off again.
pub fn note(tab: BrowserTab, title: Str, letters: Str) { type_on(tab, title, "n{letters}n") }

pub fn rooms(tab: BrowserTab) -> Text {
  shown(tab, "Room", [201, 202, 203, 204, 205, 101, 102, 103])
}

pub fn status(tab: BrowserTab) -> Text { tab.texts(css(".desk [role=status]")).join("") }

table outside(name: Str) -> Text {
  "Edith" => spot("Street 1")
  "Kofi"  => spot("Street 2")
  "Ada"   => spot("Street 4")
  "Dev"   => spot("Street 5")
  else    => "Unlisted: {name}"
}

pub fn place(tab: BrowserTab, name: Str, title: Str) {
  tab.click(outside(name))
  tab.click(spot(title))
}

// Gives the guests these rooms, in the order Dev, Hana, Edith, Kofi, Ada and Basil.
pub fn house(tab: BrowserTab, numbers: [Int]) {
  for at, initial in ["d", "h", "e", "k", "a", "b"] {
    tab.press_in(spot("Room {numbers[at]}"), initial)
  }
}

pub const true_rooms = [201, 202, 204, 101, 102, 103]

// Gives the guests of The Two Slippers, night 1, their true rooms, and leaves 103 blank.
pub fn house_slippers(tab: BrowserTab) {
  for (number, initial) in [(101, "j"), (102, "g"), (104, "h"), (105, "f"), (106, "c")] {
    type_on(tab, "Room {number}", initial)
  }
}

pub fn solve(tab: BrowserTab, puzzle: Puzzle) {
  for room, sleeper in puzzle.solution {
    guest = sleeper else continue
    tab.press_in(spot("Room {puzzle.clues.hotel.rooms[room].number}"), guest.initial())
  }
}

// Deals the queue of the "Street" or of a landing, by a split such as "2 left, 1 right".
pub fn deal(tab: BrowserTab, queue: Str, split: Str) {
  for label in ["Send the {queue} queue back up", split, "Pencil it in"] { tab.click(label) }
}

pub fn run_drill(tab: BrowserTab) {
  tab.click("Sound the alarm")
  tab.click("Skip to the end")
}

fn checkbox(row: Int) -> Text { css(".statements li:nth-child({row}) input") }

pub fn tick(tab: BrowserTab, row: Int) { tab.click(checkbox(row)) }

// The rows of the statements that are ticked, as in "[1 3]".
pub fn ticked(tab: BrowserTab) -> Text {
  rows = List.filled_by(tab.count(css(".statements li")), at => at + 1)
  "[{rows.filter(row => tab.is_checked(checkbox(row))).map(row => "{row}").join(" ")}]"
}

// All of the player's work that a night at The Seagull shows: each spot with a mark or a note, and
// then the ticks, as in "Room 201: Dev; Street 3: blank, maybe Hana; ticks [1 3]".
pub fn work(tab: BrowserTab) -> Text {
  var titles = List<Text>()
  for number in [201, 202, 203, 204, 205, 101, 102, 103] { titles.push("Room {number}") }
  for place in 1..=5 { titles.push("Rose Landing {place}") }
  for place in 1..=6 {
    is_smudge = tab.count(css(".penciled[data-spot='Street {place}']")) == 1
    if is_smudge { titles.push("Street {place}") }
  }

  written = titles.map(title => reads(tab, title)).filter(said => not said.ends_with(": blank"))
  (written + ["ticks {ticked(tab)}"]).join("; ")
}

pub fn rub_out_everything(tab: BrowserTab) {
  tab.click("Rub out everything")
  tab.click("Rub it all out")
}

// Leaves Dev in 201, with a step to undo and one to redo.
pub fn make_a_start(tab: BrowserTab) {
  tab.press_in(spot("Room 201"), "d")
  tab.press_in(spot("Room 101"), "k")
  tab.press("ctrl+z")
}

// Each way to change the marks after that start, and what it leaves in rooms 201, 203 and 101.
pub table Move | leaves: Str {
  write        | "Dev Edith blank"
  cross        | "Dev vacant blank"
  swap         | "blank Dev blank"
  rub_out      | "blank blank blank"
  clear        | "blank blank blank"
  undo         | "blank blank blank"
  redo         | "Dev blank Kofi"
  deal         | "Dev blank Kofi"
  follow_hint  | "Dev blank blank"
}

pub fn Move.make(self, tab: BrowserTab) {
  match self {
    :write => tab.press_in(spot("Room 203"), "e")
    :cross => tab.click(spot("Room 203"))
    :swap => for title in ["Room 201", "Room 203"] { tab.click(spot(title)) }
    :rub_out => tab.press_in(spot("Room 201"), "delete")
    :clear => rub_out_everything(tab)
    :undo => tab.click("Undo")
    :redo => tab.click("Redo")
    :deal => for label in ["Send the Street queue back up", "Pencil it in"] { tab.click(label) }
    :follow_hint => for label in ["Ask the porter", "Show me"] { tab.click(label) }
  }
}
