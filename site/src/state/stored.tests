// Damage that arrives in an open tab, or meets full storage.
import test_tabs { css, open_blank_tab }
import ../playing { open_with, seagull, shown, spot }
import ./sample_saves { notice, save_of, save_with, sound_parts, tallies }

with test_tabs

test "a bad entry that arrives while the page is open costs nothing else, heard or not" {
  tab = open_with(save_of(sound_parts), "/")
  expect not tab.is_visible(notice)
  is_heard = each(true, false)
  (first, second) = (save_with("null", 1), save_with("null", 2))
  for damaged in [first, second] { tab.store(:local, "roll-call", damaged, is_heard: is_heard) }

  // A later version may have written it, so a tab that's only looking on leaves it alone.
  expect tab.stored(:local, "roll-call") == second
  tab.click(spot("Room 101"))
  expect tab.count(css(".toast", showing: notice)) == 1
  expect tab.stored(:local, "roll-call.unread") == second
  tab.reload()
  expect shown(tab, "Room", [101, 103]) == "vacant vacant" and tallies(tab) == ["2 solved"]
  expect not tab.is_visible(notice)
}

test "a tab that has mended a save gives the notice again only for new damage" {
  tab = open_with(save_with("null", 1), "/")
  tab.click("Dismiss")
  tab.click(spot("Room 101"))
  tab.store(:local, "roll-call", save_of(sound_parts))
  expect not tab.is_visible(notice)
  tab.store(:local, "roll-call", save_with("null", 2))
  expect tab.is_visible(notice)
  tab.click("Dismiss")
  tab.click(spot("Room 102"))
  expect not tab.is_visible(notice)
}

test "what's rescued from a save can be played on while the storage is full" {
  tab = open_blank_tab()
  damaged = save_with("null", 2)
  tab.store(:local, "roll-call", damaged)
  tab.set_storage_full(true)
  tab.visit("/")
  tab.click(spot("Room 101"))
  expect tab.count(css(".toast", showing: notice)) == 1
  tab.set_storage_full(false)
  tab.click(spot("Room 102"))
  tab.reload()
  expect shown(tab, "Room", [101, 102, 103]) == "vacant vacant vacant"
  expect tab.stored(:local, "roll-call.unread") == damaged
}

test "unreadable text that the storage can't hold twice is set aside once there's room" {
  set_time_limit(120s)
  damaged = "x".repeat(3_000_000)
  tab = open_with(damaged, each("/", seagull))
  expect tab.is_visible(notice) and tab.stored(:local, "roll-call.unread")?.size == damaged.size
}
