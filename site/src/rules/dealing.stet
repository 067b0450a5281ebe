// Dealing is the clerical part of working backward. The player decides how many of the queue below
// some stairs came from the left, and each side is dealt its share of that queue.
import ./guests { Guest }
import ./hotel { Source }
import ./puzzle { Clues }
import ./sheet { Sheet }
import ./spots { Spot }
import ./wings

// The queue as it's penciled in. A blank is someone unknown, and a crossed place is left out.
pub fn queue_below(clues: Clues, sheet: Sheet, landing: Int) -> List<Guest?> {
  places = spots.along(clues, :landing(landing)).filter(spot => sheet.marks.get(spot) != :nobody)
  places.map(spot => sheet.guest_at(clues, spot))
}

// How many of `size` guests could have come from the left, given the space on each side.
pub fn left_sizes(clues: Clues, landing: Int, size: Int) -> List<Int> {
  spec left_space = spots.along(clues, clues.hotel.landings[landing].left).size
  spec right_space = spots.along(clues, clues.hotel.landings[landing].right).size
  claim every from_left: Int {
    result.has(from_left) == (0 <= from_left <= left_space and 0 <= size - from_left <= right_space)
  }

  stairs = clues.hotel.landings[landing]
  fewest = max(0, size - spots.along(clues, stairs.right).size)
  most = min(size, spots.along(clues, stairs.left).size)
  sizes = List.filled_by(most - fewest + 1, more => fewest + more)
  prove every from_left in fewest..=most { sizes.has(from_left) }

  sizes
}

pub fn deal(clues: Clues, edit sheet: Sheet, landing: Int, left_size: Int) {
  stairs = clues.hotel.landings[landing]
  below = queue_below(clues, sheet, landing)
  (left, right) = wings.unmerge(below, stairs.first, left_size)
  for (side, share) in [(stairs.left, left), (stairs.right, right)] {
    match side {
      :landing(_) => fill_landing(clues, edit sheet, side, share, below)
      :corridor(_) => fill_corridor(clues, edit sheet, side, share, below)
    }
  }
}

// A landing's share takes its first places, and the rest are crossed out.
fn fill_landing(clues: Clues, edit sheet: Sheet, side: Source, share: [Guest?], below: [Guest?]) {
  for at, place in spots.along(clues, side) {
    if at < share.size {
      pencil_in(clues, edit sheet, place, share[at], below)
    } else {
      sheet.put(place, :nobody)
    }
  }
}

// A corridor keeps the player's vacancies, as long as they leave enough rooms. Any other room that
// its share doesn't take is left blank.
fn fill_corridor(clues: Clues, edit sheet: Sheet, side: Source, share: [Guest?], below: [Guest?]) {
  rooms = spots.along(clues, side)
  uncrossed = rooms.filter(room => sheet.marks.get(room) != :nobody)
  usable = if uncrossed.size >= share.size {
    in_dealing_order(clues, sheet, uncrossed, share, below)
  } else {
    rooms
  }

  for at, room in usable {
    if at < share.size {
      pencil_in(clues, edit sheet, room, share[at], below)
    } else if uncrossed.has(room) {
      sheet.rub_out(room)
    }
  }
}

// Someone unknown leaves a guess who could be them, and otherwise a blank.
fn pencil_in(clues: Clues, edit sheet: Sheet, spot: Spot, member: Guest?, below: [Guest?]) {
  if member is some(guest) { return sheet.put(spot, :guest(guest)) }
  could_be_them = sheet.guest_at(clues, spot) is some(guess) and could_be(guess, none, below)
  if not could_be_them { sheet.rub_out(spot) }
}

// Someone unknown could be anyone who has no other place in the queue below.
fn could_be(guess: Guest, member: Guest?, below: [Guest?]) -> Bool {
  member == guess or (member is none and not below.has(guess))
}

// The rooms that `share` takes, and then the rest. If it can't fit around those of its guests who
// are already there, it takes the nearest.
fn in_dealing_order(
  clues: Clues,
  sheet: Sheet,
  rooms: [Spot],
  share: [Guest?],
  below: [Guest?],
) -> List<Spot> {
  staying: List<Guest?> = rooms.map(spot => {
    guess = try sheet.guest_at(clues, spot)
    if share.any(member => could_be(guess, member, below)) { guess } else { none }
  })

  depths = fit_around(staying, share, below, 0) else return rooms
  taken = depths.map(depth => rooms[depth])
  taken + rooms.filter(spot => not taken.has(spot))
}

// Whether `depths` houses `share` in order, from the room at `from` on, and moves nobody there.
spec fn fits(
  depths: [Int],
  staying: [Guest?],
  share: [Guest?],
  below: [Guest?],
  from: Int,
) -> Bool {
  depths.size == share.size
    and (every at, depth in depths {
      from <= depth < staying.size
        and (staying[depth] is not some(guess) or could_be(guess, share[at], below))
    })
    and (every later in 0..depths.size {
      every earlier in 0..later { depths[earlier] < depths[later] }
    })
    and every depth in from..staying.size { staying[depth] is none or depths.has(depth) }
}

// Gives each of `share` the nearest room that lets all of `staying` stay put.
fn fit_around(staying: [Guest?], share: [Guest?], below: [Guest?], from: Int) -> List<Int>? {
  proved require 0 <= from <= staying.size
  claim if result is some(depths) { fits(depths, staying, share, below, from) }
  claim every depths: List<Int> {
    if fits(depths, staying, share, below, from) { result is not none }
  }

  sleeper = staying.get(from) else return if share.is_empty() { [] } else { none }

  // Any way of fitting either gives this room to the front of the share, or leaves it empty.
  prove every depths: List<Int> {
    if fits(depths, staying, share, below, from) {
      if depths.first() == from {
        fits(depths[1..], staying, share[1..], below, from + 1)
      } else {
        sleeper is none and fits(depths, staying, share, below, from + 1)
      }
    }
  }

  if share.first() is some(next)
      and (sleeper is not some(guess) or could_be(guess, next, below))
      and fit_around(staying, share[1..], below, from + 1) is some(rest) {
    return [from] + rest
  }

  if sleeper is none { fit_around(staying, share, below, from + 1) } else { none }
}
