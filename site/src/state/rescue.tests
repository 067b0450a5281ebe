// What a damaged save costs.
import test_tabs { css }
import ../playing { open_with, rooms, seagull, shown, spot }
import ../rules/venues { NightNumber }
import ./sample_saves { notice, save_of, save_with, sound_parts, stored_register, tallies }

with test_tabs

test "an unknown guest and an unknown hotel cost only their own nights" {
  set_time_limit(120s)
  damaged = `{"latest":{"venue":"seagull","number":1},"solved":[{"venue":"slippers","number":1},{"venue":"ritz","number":1}],"sheets":[[{"venue":"seagull","number":1},[[{"room":0},{"guest":"dev"}]]],[{"venue":"seagull","number":2},[[{"room":0},{"guest":"zed"}]]]]}`
  tab = open_with(damaged, seagull)
  expect shown(tab, "Room", [202]) == "Dev" and tallies(tab) == ["1 solved"]
  expect tab.is_visible(notice)

  tab.click(spot("Room 203"))
  tab.reload()
  expect shown(tab, "Room", [202, 203]) == "Dev vacant" and tallies(tab) == ["1 solved"]
  expect not tab.is_visible(notice)
  expect tab.stored(:local, "roll-call.unread") == damaged
  tab.visit("/?hotel=seagull&night=2")
  expect rooms(tab) == "blank blank blank blank blank blank blank blank"
}

test "an unreadable note costs its night's notes, and not its marks or ticks" {
  damaged = save_of(sound_parts).replace("denied", "surely")
  tab = open_with(damaged, "/")
  var kept = json.decode<Register>(save_of(sound_parts))
  kept.notes.retain((night, _) => night.venue == :gables)
  expect stored_register(tab) == kept and tab.is_visible(notice)
}

// None of these can be read in any part of a save.
const bad_entries: List<Text> = [
  `null`,
  `1e999`,
  `"\ud800"`,
  `[]`,
  `{"venue":"ritz","number":1}`,
  `{"venue":"slippers","number":0}`,
  `{"venue":"ritz","venue":"savoy"}`,
  `[{"venue":"ritz","number":1},[]]`,
  `[{"venue":"slippers","number":1000000},[]]`,
  `[{"venue":"slippers","number":9}]`,
  `[{"venue":"slippers","number":9},[[{"room":0},{"guest":"zed"}]]]`,
  `[{"venue":"slippers","number":9},[[{"attic":0},"nobody"]]]`,
  `[{"venue":"slippers","number":9},[0.5]]`,
  `[{"venue":"slippers","number":9},[[[{"room":0},"nobody"],"surely"]]]`,
  "[".repeat(200) + "]".repeat(200),
]

test "bad entries of any kind, in any part of a save, cost no other night anything" {
  damaged = save_with(bad_entries.join(","), each(1..sound_parts.size))
  tab = open_with(damaged, "/")
  expect tab.address() == "/?hotel=slippers&night=2" and shown(tab, "Room", [103]) == "vacant"
  expect tab.count(css(".statements :checked")) == 1 and tallies(tab) == ["2 solved"]
  expect stored_register(tab) == json.decode<Register>(save_of(sound_parts))
  expect tab.is_visible(notice) and tab.stored(:local, "roll-call.unread") == damaged

  // It's said once, even if the player does nothing.
  tab.reload()
  expect not tab.is_visible(notice)
}

test "whatever JSON is put among a save's entries, all the others are read" (
  stray: json.Sample,
  number: NightNumber,
) {
  sound = json.decode<Register>(save_of(sound_parts))
  value = stray.tree().json()
  for part in 1..sound_parts.size {
    for bad in [value, "[{json.encode(Night { venue: :corkscrew, number })},{value}]"] {
      found = read(save_with(bad, part)) else panic("nothing was read")
      expect found.latest == sound.latest and sound.solved.all(night => found.solved.has(night))
      expect sound.sheets.all((night, marks) => found.sheets.get(night) == marks)
      expect sound.notes.all((night, written) => found.notes.get(night) == written)
      expect sound.ticks.all((night, ticked) => found.ticks.get(night) == ticked)
      expect found.changed == sound.changed
    }
  }
}

test "a part of a save that's unreadable as a whole costs none of the others" {
  var parts = copy sound_parts
  lost = parts.remove(each(0..parts.size))
  tab = open_with(save_of(parts + [lost.cut(':').0 + ":7"]), "/?hotel=slippers&night=2")
  expect stored_register(tab) == json.decode<Register>(save_of(parts)) and tab.is_visible(notice)
}

test "text that's wholly unreadable starts the player afresh, with the same notice" {
  damaged: Text = each("", "[1]", save_of(sound_parts).first_bytes(150))
  tab = open_with(damaged, "/")
  expect tab.address() == "/?hotel=slippers&night=1" and stored_register(tab) == Register {}
  expect tab.is_visible(notice) and tab.stored(:local, "roll-call.unread") == damaged
  tab.reload()
  expect not tab.is_visible(notice)
}
