// "How to play", and the fire notice.
import test_tabs { css, open_tab }
import ../playing { seagull }

with test_tabs

// A player learns the rules from nowhere else. If this is reworded, check it against README.md.
test "the fire notice gives the rules that the drill follows" {
  expect open_tab("/").texts(css(".fire-notice li")) == [
    "Leave your corridor nearest room to the stairs first. A vacant room leaves no gap.",
    "Where two queues meet, take turns. The green sign points at the side that starts.",
    "When one queue runs out, the other continues. No overtaking.",
  ]
}

test "the help's example takes turns until the left runs out" {
  tab = open_tab("/")
  tab.click("How to play")
  expect tab.texts(css(".left-queue .sr-only")) == ["Ada", "Cleo"]
  expect tab.texts(css(".right-queue .sr-only")) == ["Basil", "Dev", "Edith", "Felix"]
  tab.click("Got it")
  expect tab.count(css("dialog")) == 0
}

test "How to play explains notes, and gives their key once" {
  tab = open_tab(seagull)
  tab.click("How to play")
  expect tab.has_text(css("dialog"), "Make notes with the Notes button, or N.")
  expect tab.count(css("dialog .keys dt", text: "Notes")) == 1
}
