// Does the clerical part of working backward. The player decides how many of a queue came from the
// left, and this deals them back up the stairs.
import ./guests { Guest }
import ./hotel { Source }
import ./puzzle { Clues }
import ./sheet { Sheet }
import ./spots { Spot }
import ./wings

// The queue as it's penciled in. A blank is someone unknown, and a crossed place is left out.
pub fn line(clues: Clues, sheet: Sheet, landing: Int) -> List<Guest?> {
  places = spots.along(clues, :landing(landing)).filter(spot => sheet.marks.get(spot) != :nobody)
  places.map(spot => sheet.guest_at(clues, spot))
}

// How many of `size` guests could have come from the left, given the space on each side.
pub fn left_sizes(clues: Clues, landing: Int, size: Int) -> List<Int> {
  spec left_space = spots.along(clues, clues.hotel.landings[landing].left).size
  spec right_space = spots.along(clues, clues.hotel.landings[landing].right).size
  claim every from_left: Int {
    result.has(from_left) == (0 <= from_left <= left_space and 0 <= size - from_left <= right_space)
  }

  stairs = clues.hotel.landings[landing]
  fewest = max(0, size - spots.along(clues, stairs.right).size)
  most = min(size, spots.along(clues, stairs.left).size)
  sizes = List.filled_by(most - fewest + 1, more => fewest + more)
  prove every from_left in fewest..=most { sizes.has(from_left) }

  sizes
}

pub fn send_up(clues: Clues, edit sheet: Sheet, landing: Int, left_size: Int) {
  stairs = clues.hotel.landings[landing]
  merged = line(clues, sheet, landing)
  (left, right) = wings.send_back(merged, stairs.first, left_size)
  fill(clues, edit sheet, stairs.left, left, merged)
  fill(clues, edit sheet, stairs.right, right, merged)
}

fn fill(clues: Clues, edit sheet: Sheet, source: Source, queue: [Guest?], merged: [Guest?]) {
  places = spots.along(clues, source)
  uncrossed = places.filter(spot => sheet.marks.get(spot) != :nobody)

  // A corridor keeps the player's vacancies, as long as they leave enough rooms.
  usable = if source is :corridor(_) and uncrossed.size >= queue.size {
    in_dealing_order(clues, sheet, uncrossed, queue, merged)
  } else {
    places
  }

  for at, spot in usable {
    if queue.get(at) is some(some(guest)) {
      sheet.put(spot, :guest(guest))
    } else if at < queue.size {
      could_be_them = sheet.guest_at(clues, spot) is some(guess) and could_be(guess, none, merged)
      if not could_be_them { sheet.rub_out(spot) }
    } else if source is :landing(_) {
      sheet.put(spot, :nobody)
    } else if uncrossed.has(spot) {
      sheet.rub_out(spot)
    }
  }
}

// Someone unknown could be anyone who has no other place in the merged queue.
fn could_be(guess: Guest, member: Guest?, merged: [Guest?]) -> Bool {
  member == guess or (member is none and not merged.has(guess))
}

// The rooms that `queue` takes, and then the rest. If it can't fit around those of its guests who
// are already there, it takes the nearest.
fn in_dealing_order(
  clues: Clues,
  sheet: Sheet,
  rooms: [Spot],
  queue: [Guest?],
  merged: [Guest?],
) -> List<Spot> {
  staying: List<Guest?> = rooms.map(spot => {
    guess = try sheet.guest_at(clues, spot)
    if queue.any(member => could_be(guess, member, merged)) { guess } else { none }
  })

  depths = fit_around(staying, queue, merged, 0) else return rooms
  taken = depths.map(depth => rooms[depth])
  taken + rooms.filter(spot => not taken.has(spot))
}

// Whether `depths` houses `queue` in order, from the room at `from` on, and moves nobody there.
spec fn fits(
  depths: [Int],
  staying: [Guest?],
  queue: [Guest?],
  merged: [Guest?],
  from: Int,
) -> Bool {
  depths.size == queue.size
    and (every at, depth in depths {
      from <= depth < staying.size
        and (staying[depth] is not some(guess) or could_be(guess, queue[at], merged))
    })
    and (every later in 0..depths.size {
      every earlier in 0..later { depths[earlier] < depths[later] }
    })
    and every depth in from..staying.size { staying[depth] is none or depths.has(depth) }
}

// Gives each of `queue` the nearest room that lets all of `staying` stay put.
fn fit_around(staying: [Guest?], queue: [Guest?], merged: [Guest?], from: Int) -> List<Int>? {
  proved require 0 <= from <= staying.size
  claim if result is some(depths) { fits(depths, staying, queue, merged, from) }
  claim every depths: List<Int> {
    if fits(depths, staying, queue, merged, from) { result is not none }
  }

  sleeper = staying.get(from) else return if queue.is_empty() { [] } else { none }

  // Any way of fitting either gives this room to the front of the queue, or leaves it empty.
  prove every depths: List<Int> {
    if fits(depths, staying, queue, merged, from) {
      if depths.first() == from {
        fits(depths[1..], staying, queue[1..], merged, from + 1)
      } else {
        sleeper is none and fits(depths, staying, queue, merged, from + 1)
      }
    }
  }

  if queue.first() is some(next)
      and (sleeper is not some(guess) or could_be(guess, next, merged))
      and fit_around(staying, queue[1..], merged, from + 1) is some(rest) {
    return [from] + rest
  }

  if sleeper is none { fit_around(staying, queue, merged, from + 1) } else { none }
}
