// The way out of a hotel is a tree, whose leaves are corridors and whose root is the front door.
import ./guests { Guest }
import ./queues { Queue, alternated }

pub type Side = left | right

// Part of a hotel, all of whose guests end up in one queue. At a flight of stairs two queues meet,
// and a sign says which side goes first.
pub type Wing = corridor(rooms: u8) | stairs(first: Side, left: Wing, right: Wing)

// Who slept in each room of a wing, with none for a vacancy. The left side's rooms come before the
// right's, and each corridor starts from the room that's nearest the stairs.
pub type Plan = List<Guest?>

pub spec fn rooms_in(wing: Wing) -> Int {
  claim result >= 0

  match wing {
    :corridor(rooms) => rooms
    :stairs(_, left, right) => rooms_in(left) + rooms_in(right)
  }
}

// Guests leave a corridor nearest room first, and a vacancy leaves no gap.
pub spec fn sleepers(plan: [Guest?]) -> [Guest] {
  claim result.size <= plan.size

  nearest = plan.first() else return []
  if nearest is some(guest) { [guest] + sleepers(plan[1..]) } else { sleepers(plan[1..]) }
}

// The rule of the whole drill: the order in which a wing's guests leave it.
pub spec fn leaving(wing: Wing, plan: [Guest?]) -> [Guest] {
  require plan.size == rooms_in(wing)
  claim result.size <= plan.size

  :stairs(first, left, right) = wing else return sleepers(plan)
  from_left = leaving(left, plan[..rooms_in(left)])
  from_right = leaving(right, plan[rooms_in(left)..])
  if first == :left { alternated(from_left, from_right) } else { alternated(from_right, from_left) }
}

pub fn Wing.room_count(self) -> Int {
  claim result == rooms_in(self)

  match self {
    :corridor(rooms) => rooms
    :stairs(_, left, right) => left.room_count() + right.room_count()
  }
}

fn corridor_queue(plan: [Guest?]) -> Queue {
  claim result == sleepers(plan)

  nearest = plan.first() else return []
  var queue = corridor_queue(plan[1..])
  if nearest is some(guest) { queue.insert(0, guest) }
  queue
}

pub fn Wing.queue(self, plan: [Guest?]) -> Queue {
  proved require plan.size == rooms_in(self)
  claim result == leaving(self, plan)

  :stairs(first, left, right) = self else return corridor_queue(plan)
  middle = left.room_count()
  from_left = left.queue(plan[..middle])
  from_right = right.queue(plan[middle..])
  match first {
    :left => queues.merge(from_left, from_right)
    :right => queues.merge(from_right, from_left)
  }
}

// Returns the queues on the left and the right of the stairs that `merged` came down.
pub fn unmerge<T: Copy + Equal>(merged: [T], first: Side, left_size: Int) -> (List<T>, List<T>) {
  require 0 <= left_size <= merged.size
  claim result.0.size == left_size
  claim if first == :left { identical(alternated(result.0, result.1), merged) }
  claim if first == :right { identical(alternated(result.1, result.0), merged) }

  if first == :left { return queues.unmerge(merged, left_size) }
  (right, left) = queues.unmerge(merged, merged.size - left_size)
  (left, right)
}

// So a guest who has one room is outside exactly once, and nobody else is outside at all.
pub proof fn everyone_gets_out(wing: Wing, plan: [Guest?], guest: Guest) {
  require plan.size == rooms_in(wing)
  claim leaving(wing, plan).count_of(guest) == plan.count_of(some(guest))

  if wing is :stairs(_, left, right) {
    (left_plan, right_plan) = (plan[..rooms_in(left)], plan[rooms_in(left)..])
    everyone_gets_out(left, left_plan, guest)
    everyone_gets_out(right, right_plan, guest)
    queues.merging_keeps_everyone(leaving(left, left_plan), leaving(right, right_plan), guest)
    queues.merging_keeps_everyone(leaving(right, right_plan), leaving(left, left_plan), guest)
  } else {
    everyone_leaves_the_corridor(plan, guest)
  }
}

proof fn everyone_leaves_the_corridor(plan: [Guest?], guest: Guest) {
  claim sleepers(plan).count_of(guest) == plan.count_of(some(guest))

  if not plan.is_empty() { everyone_leaves_the_corridor(plan[1..], guest) }
}
