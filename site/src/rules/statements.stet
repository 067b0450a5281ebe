// What the guests remember about the night. They're sleepy, but they never lie.
import ./guests { Guest }
import ./hotel { Drill, Hotel }

pub type Memory =
  | on_floor(Int)
  | odd_number
  | even_number
  | nearest_room
  | farthest_room
  | beside_vacancy
  | vacancies_in_corridor(Int)
  | next_door_to(Guest)
  | same_corridor_as(Guest)
  | higher_than(Guest)
  | out_before(Guest)
  | right_behind(other: Guest, landing: Int)
  | last_on(landing: Int)
  | queue_of(size: Int, landing: Int)

pub data Statement { speaker: Guest, memory: Memory }

const floor_names: List<Text> = ["ground", "first", "second", "third", "fourth"]

const number_names: List<Text> = [
  "no", "one", "two", "three", "four", "five", "six", "seven", "eight", "nine", "ten", "eleven",
  "twelve",
]

// A statement is false if it's by or about someone who has no room.
pub fn Statement.holds(self, hotel: Hotel, drill: Drill) -> Bool {
  at = drill.plan.find(@speaker) else return false
  room = hotel.rooms[at]
  (start, end) = (room.corridor.first_room, room.corridor.end())
  corridor = drill.plan[start..end]
  within_a_door = drill.plan[max(start, at - 1)..min(end, at + 2)]

  match @memory {
    :on_floor(floor) => room.floor == floor
    :odd_number => room.number % 2 == 1
    :even_number => room.number % 2 == 0
    :nearest_room => at == start
    :farthest_room => at == end - 1
    :beside_vacancy => within_a_door.has(none)
    :vacancies_in_corridor(count) => corridor.count(sleeper => sleeper is none) == count
    :next_door_to(other) => other != @speaker and within_a_door.has(other)
    :same_corridor_as(other) => other != @speaker and corridor.has(other)
    :higher_than(other) =>
      drill.plan.find(other) is some(below) and hotel.rooms[below].floor < room.floor
    :out_before(other) =>
      places_ahead(drill.queues[hotel.street()], @speaker, other) is some(lead) and lead > 0
    :right_behind(other, landing) => places_ahead(drill.queues[landing], other, @speaker) == 1
    :last_on(landing) => drill.queues[landing].last() == @speaker
    :queue_of(size, landing) =>
      drill.queues[landing].size == size and drill.queues[landing].has(@speaker)
  }
}

// Returns none unless they're both in the queue.
fn places_ahead(queue: [Guest], guest: Guest, other: Guest) -> Int? {
  (try queue.find(other)) - (try queue.find(guest))
}

// The fact comes first. What follows is only chatter, and differs from one guest to the next.
pub fn Statement.words(self, hotel: Hotel) -> Text {
  remarks = chatter(@memory)
  fact = @memory.words(hotel)
  if remarks.is_empty() { fact } else { "{fact} {remarks[Int(@speaker) % remarks.size]}" }
}

fn Memory.words(self, hotel: Hotel) -> Text {
  match self {
    :on_floor(floor) => "I was fast asleep on the {floor_names[floor]} floor."
    :odd_number => "My room number was odd."
    :even_number => "My room number was even."
    :nearest_room => "On my corridor, my door was nearest the stairs."
    :farthest_room => "My room was at the very far end of my corridor."
    :beside_vacancy => "A room next door to mine was vacant."
    :vacancies_in_corridor(0) => "Every room on my corridor was taken."
    :vacancies_in_corridor(1) => "My corridor had exactly one vacancy."
    :vacancies_in_corridor(count) => "My corridor had exactly {number_names[count]} vacancies."
    :next_door_to(other) => "{other.title} was right next door."
    :same_corridor_as(other) => "{other.title} was on my corridor."
    :higher_than(other) => "I was on a higher floor than {other.title}."
    :out_before(other) => "I reached the street sometime before {other.title}."
    :right_behind(other, landing) =>
      "I was right behind {other.title} on the {hotel.landing_name(landing)}."
    :last_on(landing) => "I was last in the queue on the {hotel.landing_name(landing)}."
    :queue_of(1, landing) => "I had the {hotel.landing_name(landing)} all to myself."
    :queue_of(size, landing) =>
      "Counting me, {number_names[size]} of us queued on the {hotel.landing_name(landing)}."
  }
}

table chatter(memory: Memory) -> List<Text> {
  :odd_number          => ["So was the wallpaper.", "It suited me.", "My astrologer insists."]
  :even_number         => ["Unlike the mattress.", "I like things tidy.", "Unlike the carpet."]
  :nearest_room        => ["Such a draft.", "Clomp, clomp, all night."]
  :farthest_room       => ["Quite a hike.", "My cocoa came cold."]
  :beside_vacancy      => ["Bliss.", "So who was knocking?", "I practiced my oboe."]
  :next_door_to(_)     => ["I heard every snore.", "Gargling.", "Such thin walls."]
  :same_corridor_as(_) => ["Hence no towels.", "We nodded."]
  :higher_than(_)      => ["Naturally.", "Not that it's a contest."]
  else                 => []
}

pub fn Statement.landing(self) -> Int? {
  match @memory {
    :right_behind(_, landing) | :last_on(landing) | :queue_of(_, landing) => landing
    else => none
  }
}

pub fn Statement.mentions(self, guest: Guest) -> Bool {
  match @memory {
    :next_door_to(other)
      | :same_corridor_as(other)
      | :higher_than(other)
      | :out_before(other)
      | :right_behind(other, _) => guest == other or guest == @speaker
    else => guest == @speaker
  }
}
