// What the player has penciled in so far. It may well be wrong, but it never has a guest in two
// rooms, or twice in one queue.
import ./guests { Guest }
import ./puzzle { Clues }
import ./spots { Mark, Spot }
import ./wings { Plan }

pub type Sheet { pub readonly marks: Map<Spot, Mark> }
  claim every spot, mark in @marks {
    every other, other_mark in @marks {
      if spot != other and spot.shares_row(other) { mark == :nobody or mark != other_mark }
    }
  }

pub fn Sheet.new() -> Sheet { Sheet { marks: Map() } }

// A guest who's already somewhere in the same row leaves that spot.
pub fn Sheet.put(edit self, spot: Spot, mark: Mark) {
  claim @marks.get(spot) == mark
  claim every other: Spot {
    if other != spot {
      if mark != :nobody and other.shares_row(spot) and (old @marks).get(other) == mark {
        not @marks.has(other)
      } else {
        @marks.get(other) == (old @marks).get(other)
      }
    }
  }

  if mark != :nobody {
    @marks.retain((other, kept) => kept != mark or not other.shares_row(spot))
  }

  @marks[spot] = mark
}

pub fn Sheet.rub_out(edit self, spot: Spot) {
  claim not @marks.has(spot)
  claim every other: Spot {
    other == spot or @marks.get(other) == (old @marks).get(other)
  }

  @marks.retain((other, _) => other != spot)
}

// Exchanges what two spots of one row have.
pub fn Sheet.swap(edit self, from: Spot, to: Spot) {
  claim @marks.get(to) == (old @marks).get(from) and @marks.get(from) == (old @marks).get(to)
  claim if from.shares_row(to) {
    every other: Spot {
      other == from or other == to or @marks.get(other) == (old @marks).get(other)
    }
  }

  moved: Mark? = @marks.get(from)
  displaced: Mark? = @marks.get(to)
  @rub_out(from)
  @rub_out(to)
  if moved is some(mark) { @put(to, mark) }
  if displaced is some(mark) { @put(from, mark) }
}

// Makes the change that turned `before` into `after`, on a sheet that may have other marks on it.
pub fn Sheet.repeat_change(edit self, before: Sheet, after: Sheet) {
  claim every spot: Spot {
    if before.marks.get(spot) != after.marks.get(spot) { @marks.get(spot) == after.marks.get(spot) }
  }

  // Another mark stays, unless it's a guest who has been put somewhere else in that row.
  claim every spot: Spot {
    if before.marks.get(spot) == after.marks.get(spot)
        and @marks.get(spot) != (old @marks).get(spot) {
      not @marks.has(spot) and any other, mark in after.marks {
        other.shares_row(spot)
          and mark != :nobody
          and (old @marks).get(spot) == mark
          and before.marks.get(other) != mark
      }
    }
  }

  @marks.retain((spot, _) => after.marks.has(spot) or not before.marks.has(spot))
  for spot, mark in after.marks {
    invariant every done: Spot {
      if not _rest.has(done) and before.marks.get(done) != after.marks.get(done) {
        @marks.get(done) == after.marks.get(done)
      }
    }

    if before.marks.get(spot) != mark { @put(spot, mark) }
  }
}

// What shows at a spot, whether it's in the clerk's ink or the player's pencil.
pub fn Sheet.shown(self, clues: Clues, spot: Spot) -> Mark? {
  if spot.listed(clues) is some(guest) { Mark.guest(guest) } else { @marks.get(spot) }
}

pub fn Sheet.guest_at(self, clues: Clues, spot: Spot) -> Guest? {
  if @shown(clues, spot) is some(:guest(guest)) { guest } else { none }
}

// A room that's been left blank counts as vacant.
pub fn Sheet.plan(self, clues: Clues) -> Plan {
  claim result.size == clues.hotel.rooms.size
  claim every room in 0..result.size {
    every guest: Guest {
      (result[room] == guest) == (@marks.get(:room(room)) == :guest(guest))
    }
  }

  List.filled_by(clues.hotel.rooms.size, room => @guest_at(clues, :room(room)))
}

// Where a guest has been penciled in, in the same row as `beside`.
pub fn Sheet.find(self, guest: Guest, beside: Spot) -> Spot? {
  claim every spot: Spot {
    (result == spot) == (spot.shares_row(beside) and @marks.get(spot) == :guest(guest))
  }

  @marks.keys().first_where(spot => spot.shares_row(beside) and @marks[spot] == :guest(guest))
}
