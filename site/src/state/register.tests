import test_tabs { css, open_blank_tab, open_tab }
import ../playing { house, marks, place, rooms, run_drill, seagull, true_rooms }

with test_tabs

test "coming back picks up the same night, with its marks" {
  tab = open_tab(seagull)
  place(tab, "Dev", "Room 201")
  place(tab, "Hana", "Street 3")
  tab.close()
  again = open_tab("/")
  expect marks(again, "Room", [201]) == "Dev" and marks(again, "Street", [3]) == "Hana"
}

test "a night is stamped only once a drill has come out right" {
  tab = open_tab(seagull)
  house(tab, [201, 202, 205, 101, 102, 103])
  run_drill(tab)
  tab.click("Back to the plan")
  house(tab, true_rooms)
  tab.click("Sound the alarm")
  expect not tab.is_visible(css(".stamp"))
  tab.click("Skip to the end")
  tab.reload()
  expect tab.is_visible(css(".stamp"))
}

test "two tabs on one night keep each other's marks, even after an undo" {
  (one, two) = (open_tab(seagull), open_tab(seagull))
  place(one, "Dev", "Room 201")
  place(two, "Hana", "Room 202")
  expect one.is_disabled("Undo")
  place(one, "Edith", "Room 203")
  one.click("Undo")
  for tab in [one, two] {
    expect marks(tab, "Room", [201, 202, 203]) == "Dev Hana blank"
  }
}

test "saved marks that don't belong in the puzzle are dropped" {
  tab = open_blank_tab()
  saved_marks =
    `[[{"room":0},{"guest":"dev"}],[{"room":99},"nobody"],[{"room":1},{"guest":"lulu"}]]`
  tab.store(
    :local,
    "roll-call",
    `{"sheets":[[{"venue":"seagull","number":1},` + saved_marks + "]]}",
  )
  tab.visit(seagull)
  expect rooms(tab) == "blank Dev blank blank blank blank blank blank"
}

test "the game goes on when nothing can be saved" {
  tab = open_tab(seagull)
  tab.set_storage_full(true)
  house(tab, true_rooms)
  expect rooms(tab) == "Dev Hana blank Edith blank Kofi Ada Basil"
}
