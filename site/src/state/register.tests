// Saves from earlier versions, and saves that have been edited by hand.
import test_tabs { css }
import ../playing { open_with, rooms, seagull, shown, ticked }
import ./sample_saves { notice, save_of, sound_parts, stored_register, tallies }

with test_tabs

test "a register that was saved by the first release still reads the same" {
  night = `{"venue":"seagull","number":1}`
  saved_marks = `[[{"room":2},"nobody"],[{"queue":[0,1]},{"guest":"hana"}]]`
  sheets = "[[{night},{saved_marks}]]"
  tab = open_with(`{"latest":` + night + `,"solved":[` + night + `],"sheets":` + sheets + "}", "/")
  expect tab.address() == seagull and tab.is_visible(css(".stamp"))
  expect shown(tab, "Room", [203]) == "vacant" and shown(tab, "Rose Landing", [2]) == "Hana"
}

test "a save from just before notes opens with all that it holds" {
  earlier = save_of(sound_parts.filter(part => not part.starts_with(`"notes"`)))
  tab = open_with(earlier, "/")
  expect shown(tab, "Room", [103]) == "vacant" and ticked(tab) == "[1]"
  expect tallies(tab) == ["2 solved"] and not tab.is_visible(notice)
  expect stored_register(tab) == json.decode<Register>(earlier)
}

test "saved marks that don't belong in the puzzle are dropped" {
  saved_marks =
    `[[{"room":0},{"guest":"dev"}],[{"room":99},"nobody"],[{"room":1},{"guest":"lulu"}]]`
  tab = open_with(`{"sheets":[[{"venue":"seagull","number":1},` + saved_marks + "]]}", seagull)
  expect rooms(tab) == "blank Dev blank blank blank blank blank blank"
}

test "saved marks can't put a listed guest, or nobody, in a smudge" {
  saved_marks = `[[{"queue":[1,2]},{"guest":"ada"}],[{"queue":[1,5]},"nobody"],[{"queue":[1,9]},"nobody"],[{"room":2},"nobody"]]`
  tab = open_with(`{"sheets":[[{"venue":"seagull","number":1},` + saved_marks + "]]}", seagull)
  expect shown(tab, "Street", [3, 6]) == "blank blank" and shown(tab, "Room", [203]) == "vacant"
}

test "saved notes that don't belong in the puzzle are dropped" {
  topics: List<Text> = [
    `[{"room":2},{"guest":"ada"}]`,
    `[{"room":2},{"guest":"lulu"}]`,
    `[{"room":99},"nobody"]`,
    `[{"queue":[1,0]},{"guest":"hana"}]`,
    `[{"queue":[1,2]},"nobody"]`,
    `[{"queue":[1,9]},{"guest":"hana"}]`,
  ]

  written = topics.map(topic => "[{topic},\"maybe\"]").join(",")
  tab = open_with(`{"notes":[[{"venue":"seagull","number":1},[` + written + "]]]}", seagull)
  expect shown(tab, "Room", [203]) == "blank, maybe Ada"
  expect shown(tab, "Street", [1, 3]) == "Edith blank" and not tab.is_visible(notice)
}
