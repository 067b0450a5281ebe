// A hotel as its guests would describe it, with numbered rooms and named landings.
import ./queues { Queue }
import ./wings { Plan, Side, Wing }

// A run of rooms in a plan, starting from the one that's nearest the stairs.
pub data Corridor { first_room: Int, size: Int }

pub data Room { number: Int, floor: Int, corridor: Corridor }

// Where one of the two queues at the top of a flight of stairs comes from.
pub type Source = corridor(Corridor) | landing(Int)

// The foot of a flight of stairs, where the two queues from the floor above have become one.
pub data Landing {
  wing: Wing,
  first_room: Int,
  floor: Int,
  first: Side,
  left: Source,
  right: Source,
}

pub type Hotel {
  pub readonly wing: Wing,
  pub readonly rooms: List<Room>,
  // Each comes after the landings that feed it, so the last is the street.
  pub readonly landings: List<Landing>,
}

// What happens under one plan: the queue that forms on each landing.
pub data Drill { plan: Plan, queues: List<Queue> }

const landing_names: List<Text> = ["Rose Landing", "Fern Landing", "Iris Landing"]

pub fn Hotel.new(wing: Wing) -> Hotel {
  var hotel = Hotel { wing, rooms: [], landings: [] }
  _ = hotel.add_wing(wing, 0, :left)
  hotel
}

fn Hotel.add_wing(edit self, wing: Wing, floor: Int, side: Side) -> Source {
  first_room = @rooms.size
  match wing {
    :corridor(size) => {
      @add_rooms(Corridor { first_room, size }, floor, side)
      :corridor(Corridor { first_room, size })
    }
    :stairs(first, left_wing, right_wing) => {
      left = @add_wing(left_wing, floor + 1, :left)
      right = @add_wing(right_wing, floor + 1, :right)
      @landings.push(Landing { wing, first_room, floor, first, left, right })
      :landing(@landings.size - 1)
    }
  }
}

// Rooms are numbered from left to right, so on the left of the stairs the nearest is the highest.
fn Hotel.add_rooms(edit self, corridor: Corridor, floor: Int, side: Side) {
  last_number = floor * 100 + @rooms.count(room => room.floor == floor)
  for depth in 0..corridor.size {
    offset = if side == :left { corridor.size - depth } else { depth + 1 }
    @rooms.push(Room { number: last_number + offset, floor, corridor })
  }
}

pub fn Hotel.street(self) -> Int { @landings.size - 1 }

pub fn Hotel.landing_name(self, landing: Int) -> Text {
  if landing == @street() { "Street" } else { landing_names[landing] }
}

// The number of rooms whose guests come this way.
pub fn Hotel.rooms_behind(self, source: Source) -> Int {
  match source {
    :corridor(corridor) => corridor.size
    :landing(landing) => @landings[landing].wing.room_count()
  }
}

pub fn Hotel.drill(self, take plan: Plan) -> Drill {
  lines = @landings.map(landing => {
    landing.wing.queue(plan[landing.first_room..landing.first_room + landing.wing.room_count()])
  })

  Drill { plan, queues: lines }
}

// The index after the corridor's farthest room.
pub fn Corridor.end(self) -> Int { @first_room + @size }
