import test_tabs { css, open_blank_tab, open_tab }
import ../playing {
  card, choose, choose_another_night, house, note, open_with, place, rub_out_everything, run_drill,
  seagull, shown, spot, tick, ticked, true_rooms,
}

with test_tabs

test "coming back picks up the same night, with its marks" {
  tab = open_tab(seagull)
  place(tab, "Dev", "Room 201")
  place(tab, "Hana", "Street 3")
  tab.close()
  again = open_tab("/")
  expect shown(again, "Room", [201]) == "Dev" and shown(again, "Street", [3]) == "Hana"
}

test "the night that was opened last comes from its own key, or else from an older save" {
  older = `{"latest":{"venue":"gables","number":4}}`
  (latest, heading) = each(
    (`{"venue":"nightcap","number":5}`, "The Nightcap, night 5"),
    ("oops", "Twin Gables, night 4"),
  )

  tab = open_blank_tab()
  tab.store(:local, "roll-call", older)
  tab.store(:local, "roll-call.latest", latest)
  tab.visit("/")
  expect tab.texts(css("h2")) == [heading] and tab.count(css(".toast, .unsaved")) == 0
  expect tab.stored(:local, "roll-call") == older
}

test "a hotel reopens at the begun night that was changed last" {
  set_time_limit(120s)
  tab = open_tab("/?hotel=seagull&night=3")
  tab.click(spot("Room 201"))
  tab.visit("/?hotel=seagull&night=7")
  tab.click(spot("Room 201"))
  tab.visit("/?hotel=seagull&night=9")
  expect card(tab, "seagull") == "Night 9"
  choose(tab, "slippers")
  tab.reload()
  expect card(tab, "seagull") == "Night 7, begun"
  choose(tab, "seagull")
  expect tab.texts(css("h2")) == ["The Seagull, night 7"]
  choose(tab, "slippers")
  tab.visit("/?hotel=seagull")
  expect tab.address() == "/?hotel=seagull&night=7"

  for (room, key) in [(101, "h"), (102, "l"), (103, "i"), (202, "d"), (204, "g"), (205, "j")] {
    tab.press_in(spot("Room {room}"), key)
  }

  run_drill(tab)
  expect card(tab, "seagull") == "Night 3, begun"
  choose(tab, "slippers")
  choose(tab, "seagull")
  expect tab.texts(css("h2")) == ["The Seagull, night 3"]
  tab.visit("/?hotel=gables")
  expect tab.texts(css("h2")) == ["Twin Gables, night 1"]
}

test "a tick or an Undo counts as a change, but a visit or a press that does nothing doesn't" {
  set_time_limit(120s)
  (two, five) = (open_tab("/?hotel=slippers&night=2"), open_tab("/?hotel=slippers&night=5"))
  onlooker = open_tab(seagull)
  for title in ["Room 101", "Room 102"] { two.click(spot(title)) }
  tick(five, 1)
  expect card(onlooker, "slippers") == "Night 5, begun"
    and card(two, "slippers") == "Night 2, begun"
  two.click("Undo")
  expect card(onlooker, "slippers") == "Night 2, begun"
  five.reload()
  five.press_in(spot("Room 101"), "delete")
  expect card(onlooker, "slippers") == "Night 2, begun"

  // A night with nothing left on it is no longer begun.
  rub_out_everything(two)
  expect card(onlooker, "slippers") == "Night 5, begun"
  tick(five, 1)
  expect card(onlooker, "slippers") == "Night 1"
}

test "a hotel reopens at the night whose notes were changed last, until they're gone" {
  set_time_limit(120s)
  tab = open_tab("/?hotel=seagull&night=2")
  tab.click(spot("Room 201"))
  for (letters, reopens) in [("x", 3), ("xx", 2)] {
    tab.visit("/?hotel=seagull&night=3")
    note(tab, "Room 201", letters)
    tab.visit("/?hotel=seagull")
    expect tab.address() == "/?hotel=seagull&night={reopens}"
  }
}

// Night 1 is solved, 2 was rubbed out, 4 has only a tick, and 6 and 9 have marks.
const older_save = `{"latest":{"venue":"marmalade","number":6},"solved":[{"venue":"marmalade","number":1}],"sheets":[[{"venue":"marmalade","number":9},[[{"room":0},"nobody"]]],[{"venue":"marmalade","number":1},[[{"room":0},"nobody"]]],[{"venue":"marmalade","number":2},[]],[{"venue":"marmalade","number":6},[[{"room":0},"nobody"]]]],"ticks":[[{"venue":"marmalade","number":2},[]],[{"venue":"marmalade","number":4},[1]]]}`

test "an older save reopens at its lowest begun night, by the card or the link after a win" {
  set_time_limit(120s)
  tab = open_with(older_save, seagull)
  tab.click("Hotels")
  expect tab.texts(css(".night"))
    == ["Night 1", "Night 1", "Night 1", "Night 4, begun", "Night 1", "Night 1", "Night 1"]
  expect tab.count(css(".toast")) == 0
  tab.click("Close")
  house(tab, true_rooms)
  run_drill(tab)
  tab.click("On to Hotel Marmalade")
  expect tab.address() == "/?hotel=marmalade&night=4" and ticked(tab) == "[2]"

  // A change that's known of is later than all those that aren't.
  tab.visit("/?hotel=marmalade&night=9")
  tick(tab, 1)
  tab.visit("/?hotel=marmalade&night=none")
  expect tab.address() == "/?hotel=marmalade&night=9"
}

test "the night after a hotel's last is its first" {
  tab = open_tab("/?hotel=slippers&night=999999")
  choose_another_night(tab)
  expect tab.texts(css("h2")) == ["The Two Slippers, night 1"]
}
