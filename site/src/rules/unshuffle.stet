// Does the clerical part of working backward. The player decides how many of a queue came from the
// left, and this deals them back up the stairs.
import ./guests { Guest }
import ./hotel { Source }
import ./puzzle { Clues }
import ./sheet { Sheet }
import ./spots
import ./wings

// The queue as it's penciled in. A blank is someone unknown, and a crossed place is left out.
pub fn line(clues: Clues, work: Sheet, landing: Int) -> List<Guest?> {
  places = spots.along(clues, :landing(landing)).filter(spot => work.marks.get(spot) != :nobody)
  places.map(spot => work.guest_at(clues, spot))
}

// How many of `size` guests could have come from the left, given the space on each side.
pub fn left_sizes(clues: Clues, landing: Int, size: Int) -> List<Int> {
  spec left_space = spots.along(clues, clues.hotel.landings[landing].left).size
  spec right_space = spots.along(clues, clues.hotel.landings[landing].right).size
  claim every from_left: Int {
    result.has(from_left) == (0 <= from_left <= left_space and 0 <= size - from_left <= right_space)
  }

  stairs = clues.hotel.landings[landing]
  fewest = max(0, size - spots.along(clues, stairs.right).size)
  most = min(size, spots.along(clues, stairs.left).size)
  sizes = List.filled_by(most - fewest + 1, more => fewest + more)
  prove every from_left in fewest..=most { sizes.has(from_left) }

  sizes
}

pub fn send_up(clues: Clues, edit work: Sheet, landing: Int, left_size: Int) {
  stairs = clues.hotel.landings[landing]
  merged = line(clues, work, landing)
  (left, right) = wings.send_back(merged, stairs.first, left_size)
  fill(clues, edit work, stairs.left, left, merged)
  fill(clues, edit work, stairs.right, right, merged)
}

// A corridor keeps the player's vacancies, as long as they leave enough rooms.
fn fill(clues: Clues, edit work: Sheet, source: Source, queue: [Guest?], merged: [Guest?]) {
  places = spots.along(clues, source)
  uncrossed = places.filter(spot => work.marks.get(spot) != :nobody)
  usable = if source is :corridor(_) and uncrossed.size >= queue.size { uncrossed } else { places }
  for at, spot in usable {
    if queue.get(at) is some(some(guest)) {
      work.put(spot, :guest(guest))
    } else if at < queue.size {
      // Someone unknown could be anyone who has no other place in the merged queue.
      could_be_them = work.guest_at(clues, spot) is some(guess) and not merged.has(guess)
      if not could_be_them { work.rub_out(spot) }
    } else if source is :landing(_) {
      work.put(spot, :nobody)
    } else if uncrossed.has(spot) {
      work.rub_out(spot)
    }
  }
}
