// Lists every room plan that the clerk's list allows, by running the drill backward as a player
// would. The claims say that none is missed, which is what makes a puzzle's answer the only one.
import ./guests { Guest }
import ./queues { Queue }
import ./wings { Plan, Wing, leaving, rooms_in, sleepers }

// Who reached the street in each place, with none where the name is smudged.
pub type Roll = List<Guest?>

pub fn agrees(roll: [Guest?], order: [Guest]) -> Bool {
  claim result
    == (roll.size == order.size
      and every i in 0..roll.size { roll[i] is none or roll[i] == order[i] })

  if roll.size != order.size { return false }
  for i, listed in roll {
    if listed is some(guest) and guest != order[i] { return false }
  }

  true
}

// Every plan that gives each of `guests` one room, and gets them out in an order that fits `roll`.
pub fn plans(wing: Wing, guests: [Guest], roll: [Guest?]) -> List<Plan> {
  claim every plan: Plan {
    if plan.size == rooms_in(wing) and completes(leaving(wing, plan), guests, roll) {
      result.has(plan)
    }
  }

  orders(guests, roll).flat_map(order => plans_giving(wing, order))
}

pub spec fn completes(order: [Guest], guests: [Guest], roll: [Guest?]) -> Bool {
  is_permutation(order, guests)
    and roll.size == order.size
    and every i in 0..roll.size { roll[i] is none or roll[i] == order[i] }
}

// Every way to fill in the smudges.
fn orders(guests: [Guest], roll: [Guest?]) -> List<Queue> {
  claim every order: Queue {
    if completes(order, guests, roll) { result.has(order) }
  }

  if roll.is_empty() { return [[]] }
  var found = List<Queue>()
  for at, guest in guests {
    invariant every order: Queue {
      if completes(order, guests, roll) and guests[..at].has(order[0]) { found.has(order) }
    }

    if roll[0] is some(listed) and listed != guest { continue }
    others = guests[..at] + guests[at + 1..]
    found.append(orders(others, roll[1..]).map(rest => [guest] + rest))
    prove every order: Queue {
      if completes(order, guests, roll) and order[0] == guest { found.has(order) }
    } by {
      rest_completes(order, guests, roll, at)
      prove order == [guest] + order[1..]
    }
  }

  found
}

proof fn rest_completes(order: [Guest], guests: [Guest], roll: [Guest?], at: Int) {
  require completes(order, guests, roll) and not roll.is_empty()
  require 0 <= at < guests.size and guests[at] == order[0]
  claim completes(order[1..], guests[..at] + guests[at + 1..], roll[1..])
}

// Every plan that makes `queue` leave the wing. All that's open at a flight of stairs is how many
// came from each side.
fn plans_giving(wing: Wing, queue: [Guest]) -> List<Plan> {
  claim every plan: Plan {
    if plan.size == rooms_in(wing) and leaving(wing, plan) == queue { result.has(plan) }
  }

  :stairs(first, left, right) = wing else return spreads(queue, wing.room_count())
  var found = List<Plan>()
  for left_size in 0..=queue.size {
    invariant every plan: Plan {
      if plan.size == rooms_in(wing) and leaving(wing, plan) == queue {
        found.has(plan) or leaving(left, plan[..rooms_in(left)]).size >= left_size
      }
    }

    if left_size > left.room_count() or queue.size - left_size > right.room_count() { continue }
    (from_left, from_right) = wings.unmerge(queue, first, left_size)
    found.append(pairings(plans_giving(left, from_left), plans_giving(right, from_right)))
    prove every plan: Plan {
      if plan.size == rooms_in(wing)
          and leaving(wing, plan) == queue
          and leaving(left, plan[..rooms_in(left)]).size == left_size {
        found.has(plan)
      }
    } by {
      (left_plan, right_plan) = (plan[..rooms_in(left)], plan[rooms_in(left)..])
      (left_queue, right_queue) = (leaving(left, left_plan), leaving(right, right_plan))
      if first == :left {
        queues.merging_is_reversible(from_left, from_right, left_queue, right_queue)
      } else {
        queues.merging_is_reversible(from_right, from_left, right_queue, left_queue)
      }
    }
  }

  found
}

fn pairings(lefts: [Plan], rights: [Plan]) -> List<Plan> {
  claim every left in lefts {
    every right in rights { result.has(left + right) }
  }

  lefts.flat_map(left => rights.map(right => left + right))
}

// Every way to put a queue back along a corridor, in order, with vacancies anywhere.
fn spreads(queue: [Guest], rooms: Int) -> List<Plan> {
  claim every plan: Plan {
    if plan.size == rooms and sleepers(plan) == queue { result.has(plan) }
  }

  if queue.size > rooms { return [] }
  if rooms == 0 { return [[]] }
  var found = pairings([[none]], spreads(queue, rooms - 1))
  if queue.first() is some(guest) {
    found.append(pairings([[guest]], spreads(queue[1..], rooms - 1)))
  }

  found
}
