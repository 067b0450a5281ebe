// The places that a player can write on: the rooms, and a scratch queue on each landing.
import json { Json }
import ./guests { Guest }
import ./hotel { Drill, Source }
import ./puzzle { Clues }

pub type Spot = room(Int) | queue(landing: Int, place: Int)

// `nobody` is a vacant room, or a place that's past the end of its queue.
pub type Mark = guest(Guest) | nobody

pub Spot is Json
pub Mark is Json

// A guest can be in one of the rooms, and in one place of each queue. Each of those is a row.
pub fn Spot.shares_row(self, other: Spot) -> Bool {
  claim if self is :room(_) { result == (other is :room(_)) }
  claim if self is :queue(mine, _) { result == (other is :queue(theirs, _) and theirs == mine) }

  match (self, other) {
    (:room(_), :room(_)) => true
    (:queue(mine, _), :queue(theirs, _)) => mine == theirs
    else => false
  }
}

// Starts from the stairs. A landing has a place for as many guests as could possibly queue there.
pub fn along(clues: Clues, source: Source) -> List<Spot> {
  match source {
    :corridor(corridor) =>
      List.filled_by(corridor.size, depth => Spot.room(corridor.first_room + depth))
    :landing(landing) => {
      places = min(clues.hotel.rooms_behind(source), clues.guests.size)
      List.filled_by(places, place => Spot.queue(landing, place))
    }
  }
}

pub fn all(clues: Clues) -> List<Spot> {
  var found = List.filled_by(clues.hotel.rooms.size, room => Spot.room(room))
  for landing in 0..clues.hotel.landings.size { found.append(along(clues, :landing(landing))) }
  found
}

// The guest that the clerk's list puts here. Such a spot is in ink, and can't be written on.
pub fn Spot.listed(self, clues: Clues) -> Guest? {
  if self is :queue(landing, place) and landing == clues.hotel.street() {
    clues.roll[place]
  } else {
    none
  }
}

pub fn Spot.is_in_street(self, clues: Clues) -> Bool {
  @shares_row(:queue(clues.hotel.street(), 0))
}

pub fn Spot.accepts(self, clues: Clues, mark: Mark) -> Bool {
  // No spot takes a guest who isn't staying, and indoors that's the only limit.
  spec is_stranger = mark is :guest(guest) and not clues.guests.has(guest)
  claim if is_stranger { not result } else { result or @is_in_street(clues) }

  if mark is :guest(guest) and not clues.guests.has(guest) { return false }
  if not @is_in_street(clues) { return true }
  @listed(clues) is none and mark is :guest(guest) and not clues.roll.has(guest)
}

pub fn Spot.truth(self, drill: Drill) -> Mark {
  occupant: Guest? = match self {
    :room(room) => drill.plan[room]
    :queue(landing, place) => drill.queues[landing].get(place)
  }

  if occupant is some(guest) { :guest(guest) } else { :nobody }
}

pub table Spot.word_for(self, mark: Mark) -> Text {
  _        | :guest(guest) => guest.title
  :room(_) | :nobody       => "vacant"
  _        | :nobody       => "nobody"
}

pub fn Spot.title(self, clues: Clues) -> Text {
  match self {
    :room(room) => "Room {clues.hotel.rooms[room].number}"
    :queue(landing, place) => "{clues.hotel.landing_name(landing)} {place + 1}"
  }
}
