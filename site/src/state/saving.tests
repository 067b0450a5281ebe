// Saving as the player goes, in one tab and in several.
import test_tabs { BrowserTab, css, open_blank_tab, open_tab }
import ../playing {
  Move, card, choose, choose_another_night, house, is_noting, make_a_start, note, place, reads,
  rooms, rub_out_everything, run_drill, seagull, shown, spot, status, tick, true_rooms, work,
}
import ./sample_saves { stored_register }

with test_tabs

fn expect_all_that_was_made(tab: BrowserTab) {
  expect work(tab)
    == "Room 202: Hana; Room 203: vacant; Rose Landing 2: Hana; Rose Landing 5: nobody; "
      + "Street 3: Hana; ticks [2 3]"

  // The clerk's ink and the statements are the same night's too.
  expect shown(tab, "Street", [1, 2, 3, 4, 5, 6]) == "Edith Kofi Hana Ada Dev blank"
  expect tab.texts(css(".statements label:has(:checked) p")) == [
    "Dev: Hana was on my corridor. We nodded.",
    "Edith: My room number was even. I like things tidy.",
  ]
}

test "all that a player makes stays with its own night, however they leave and come back" {
  set_time_limit(120s)
  tab = open_tab("/?hotel=seagull&night=2")
  places = [1, 2, 3, 4, 5, 6]
  other_street = shown(tab, "Street", places)
  tab.visit(seagull)
  for title in ["Room 202", "Rose Landing 2", "Street 3"] { tab.press_in(spot(title), "h") }
  for title in ["Room 203", "Rose Landing 5"] { tab.press_in(spot(title), "x") }
  for row in [1, 2, 3, 1] { tick(tab, row) }
  expect_all_that_was_made(tab)

  choose_another_night(tab)
  expect work(tab) == "ticks []" and shown(tab, "Street", places) == other_street
  tab.back()
  expect_all_that_was_made(tab)
  tab.reload()
  expect_all_that_was_made(tab)
  tab.close()
  expect_all_that_was_made(open_tab("/"))
}

test "hidden notes outlast a reload, and show again when the mark goes" {
  tab = open_tab(seagull)
  for (title, letters) in [("Room 202", "eh"), ("Room 204", "ekk"), ("Rose Landing 1", "e")] {
    note(tab, title, letters)
  }

  place(tab, "Edith", "Room 204")
  expect reads(tab, "Room 204") == "Room 204: Edith"
  expect reads(tab, "Room 202") == "Room 202: blank, maybe Hana"
  expect reads(tab, "Rose Landing 1") == "Rose Landing 1: blank, maybe Edith"
  tab.click("Notes")
  for (title, key) in [("Room 203", "e"), ("Room 204", "k")] {
    tab.press_in(spot(title), key)
    expect status(tab) == "That note would be hidden, since Room 204 is marked “Edith”."
  }

  tab.reload()
  expect not is_noting(tab)
  tab.press_in(spot("Room 204"), "delete")
  expect reads(tab, "Room 202") == "Room 202: blank, maybe Edith, maybe Hana"
  expect reads(tab, "Room 203") == "Room 203: blank"
  expect reads(tab, "Room 204") == "Room 204: blank, maybe Edith, not Kofi"
  expect reads(tab, "Rose Landing 1") == "Rose Landing 1: blank, maybe Edith"
}

test "a night is stamped only once a drill has come out right" {
  tab = open_tab(seagull)
  house(tab, [201, 202, 205, 101, 102, 103])
  run_drill(tab)
  tab.click("Back to the plan")
  house(tab, true_rooms)
  tab.click("Sound the alarm")
  expect not tab.is_visible(css(".stamp"))
  tab.click("Skip to the end")
  tab.reload()
  expect tab.is_visible(css(".stamp"))
}

test "the game goes on when nothing can be saved" {
  tab = open_tab(seagull)
  tab.set_storage_full(true)
  house(tab, true_rooms)
  expect rooms(tab) == "Dev Hana blank Edith blank Kofi Ada Basil"

  // The first save that works has the changes of those that didn't.
  tab.set_storage_full(false)
  tab.click(spot("Room 203"))
  tab.reload()
  expect rooms(tab) == "Dev Hana vacant Edith blank Kofi Ada Basil"
}

test "two tabs on one night keep each other's marks, even after an undo" {
  (one, two) = (open_tab(seagull), open_tab(seagull))
  place(one, "Dev", "Room 201")
  place(two, "Hana", "Room 202")
  expect one.is_disabled("Undo")
  place(one, "Edith", "Room 203")
  one.click("Undo")
  for tab in [one, two] {
    expect shown(tab, "Room", [201, 202, 203]) == "Dev Hana blank"
  }
}

test "two tabs on different nights keep their marks apart" {
  (one, two) = (open_tab(seagull), open_tab("/?hotel=seagull&night=2"))
  one.press_in(spot("Room 101"), "a")
  two.press_in(spot("Room 102"), "a")
  one.press_in(spot("Room 103"), "b")
  for tab in [one, two] { tab.reload() }
  expect shown(one, "Room", [101, 102, 103]) == "Ada blank Basil"
  expect shown(two, "Room", [101, 102, 103]) == "blank Ada blank"
}

test "another tab's change to another night leaves this one's Undo" {
  one = open_tab(seagull)
  place(one, "Dev", "Room 201")
  two = open_tab("/?hotel=seagull&night=2")
  two.click(spot("Room 101"))
  expect one.is_enabled("Undo")
  one.click("Undo")
  for tab in [one, two] { tab.reload() }
  expect rooms(one) == "blank blank blank blank blank blank blank blank"
  expect shown(two, "Room", [101]) == "vacant"
}

test "two tabs share notes, which can be rubbed out and brought back, and begin a night" {
  set_time_limit(120s)
  (one, two) = (open_tab("/?hotel=seagull&night=3"), open_tab("/?hotel=seagull&night=3"))
  note(one, "Room 201", "x")
  note(two, "Room 202", "xx")
  both = "blank, maybe vacant blank, not vacant"
  for tab in [one, two] { expect shown(tab, "Room", [201, 202]) == both }
  expect one.is_disabled("Undo")
  rub_out_everything(one)
  for tab in [one, two] { expect shown(tab, "Room", [201, 202]) == "blank blank" }
  one.click("Undo")
  for tab in [one, two] { expect shown(tab, "Room", [201, 202]) == both }

  choose(one, "slippers")
  one.reload()
  expect card(one, "seagull") == "Night 3, begun"
  choose(one, "seagull")
  expect shown(one, "Room", [201, 202]) == both
}

// Takes steps in another tab, while this one is frozen or in the back/forward cache, and so doesn't
// hear what's saved.
fn behind_its_back(tab: BrowserTab, steps: fn(BrowserTab)) {
  other = open_blank_tab(browser: "other")
  other.store(:local, "roll-call", tab.stored(:local, "roll-call"))
  other.visit(tab.address())
  steps(other)
  tab.store(:local, "roll-call", other.stored(:local, "roll-call"), is_heard: false)
}

test "a tab that missed another's save doesn't write over it" {
  tab = open_tab(seagull)
  behind_its_back(tab, other => place(other, "Hana", "Room 202"))
  place(tab, "Dev", "Room 201")
  tab.reload()
  expect shown(tab, "Room", [201, 202]) == "Dev Hana"
}

test "however a tab that missed a save changes its marks, both tabs' work is shown and kept" {
  tab = open_tab(seagull)
  make_a_start(tab)
  behind_its_back(tab, other => {
    other.press_in(spot("Room 202"), "h")
    other.press_in(spot("Room 205"), "x")
  })

  move = Move.all[each(0..Move.all.size)]
  move.make(tab)
  for _ in 0..2 {
    expect shown(tab, "Room", [202, 205]) == "Hana vacant"
    expect shown(tab, "Room", [201, 203, 101]) == move.leaves
    tab.reload()
  }
}

test "a guest whom two tabs put in different rooms has just the later one" {
  tab = open_tab(seagull)
  behind_its_back(tab, other => other.press_in(spot("Room 202"), "d"))
  tab.press_in(spot("Room 201"), "d")
  expect shown(tab, "Room", [201, 202]) == "Dev blank"
  tab.press("delete")
  tab.reload()
  expect shown(tab, "Room", [201, 202]) == "blank blank"
}

test "a tab that missed a save keeps the other's changes to notes, even on the same spot" {
  tab = open_tab(seagull)
  note(tab, "Room 202", "abd")
  behind_its_back(tab, other => note(other, "Room 202", "abbh"))
  (key, left) = each(
    ("d", "blank, maybe Hana, not Ada, not Dev"),
    ("e", "blank, maybe Dev, maybe Edith, maybe Hana, not Ada"),
  )

  note(tab, "Room 202", key)
  for _ in 0..2 {
    expect shown(tab, "Room", [202]) == left
    tab.reload()
  }
}

test "no change to the marks touches a note, in this tab or in one that it hasn't heard from" {
  tab = open_tab(seagull)
  for title in ["Room 201", "Room 203", "Room 101", "Rose Landing 1"] { note(tab, title, "e") }
  make_a_start(tab)
  behind_its_back(tab, other => note(other, "Room 205", "x"))
  before = stored_register(tab)?.notes
  moves = Move.all.filter(it => it != :clear)
  moves[each(0..moves.size)].make(tab)
  expect stored_register(tab)?.notes == before
  expect shown(tab, "Room", [205]) == "blank, maybe vacant"
}
