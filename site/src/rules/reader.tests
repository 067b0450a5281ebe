// A night as a player would work it out, from door numbers, signs and plain English. It shares no
// code with the rules that it checks, and has to stay that way.
import ./venues { Venue }

// Each line has a landing, and what's on the left and the right at the top of its stairs. A
// corridor's doors run from left to right, as they're drawn.
pub table floor_plan(venue: Venue) -> List<Text> {
  :slippers  => ["Street: 101 102 103 / 104 105 106"]
  :nightcap  => ["Rose Landing: 201 202 / 203 204", "Street: 101 102 103 / Rose Landing"]
  :seagull   => ["Rose Landing: 201 202 / 203 204 205", "Street: Rose Landing / 101 102 103"]
  :marmalade => ["Rose Landing: 201 202 203 / 204 205 206", "Street: 101 102 103 104 / Rose Landing"]
  :gables    => [
    "Rose Landing: 201 202 / 203 204 205",
    "Fern Landing: 206 207 208 / 209 210",
    "Street: Rose Landing / Fern Landing",
  ]
  :corkscrew => [
    "Rose Landing: 301 302 303 / 304 305 306",
    "Fern Landing: 201 202 203 / Rose Landing",
    "Street: Fern Landing / 101 102 103",
  ]
  :insomnia  => [
    "Rose Landing: 401 402 / 403 404 405",
    "Fern Landing: 301 302 303 / Rose Landing",
    "Iris Landing: Fern Landing / 201 202 203",
    "Street: 101 102 103 / Iris Landing",
  ]
}

table ordinal(floor: Int) -> Str {
  1    => "first"
  2    => "second"
  3    => "third"
  4    => "fourth"
  else => panic("no hotel is that tall")
}

table spelled(number: Int) -> Str {
  2    => "two"
  3    => "three"
  4    => "four"
  5    => "five"
  6    => "six"
  7    => "seven"
  8    => "eight"
  9    => "nine"
  10   => "ten"
  else => panic("no hotel has that many guests")
}

pub type Reader {
  doors: Map<Text, Int>,
  // Each starts from the stairs.
  corridors: List<List<Int>> = [],
  pub readonly queues: Map<Text, List<Text>> = Map(),
}

// `doors` has each guest's room number, and `left_first` names the landings whose sign points left.
pub fn Reader.new(venue: Venue, take doors: Map<Text, Int>, left_first: [Text]) -> Reader {
  var reader = Reader { doors }
  for line in floor_plan(venue) {
    (landing, some(sides)) = line.cut_text(": ") else panic("no landing")
    (left_side, some(right_side)) = sides.cut_text(" / ") else panic("no stairs")
    var left = reader.line_up(left_side, true), right = reader.line_up(right_side, false)
    var queue = List<Text>(), is_lefts_turn = left_first.any(name => name == landing)
    while left.size + right.size > 0 {
      edit side = if is_lefts_turn { left } else { right }
      if not side.is_empty() { queue.push(side.remove(0)) }
      is_lefts_turn = not is_lefts_turn
    }

    reader.queues[landing] = queue
  }

  reader
}

fn Reader.line_up(edit self, side: Str, is_left: Bool) -> List<Text> {
  if @queues.get(side) is some(queue) { return queue }
  var corridor = side.words().list().filter_map(word => word.to_int())
  if is_left { corridor.reverse() }
  @corridors.push(corridor)
  corridor.filter_map(door => @sleeper(door))
}

fn Reader.sleeper(self, door: Int) -> Text? { @doors.keys().first_where(it => @doors[it] == door) }

// Who's at a place such as "Room 203" or "Rose Landing 2".
pub fn Reader.who_is_at(self, title: Str) -> Text? {
  (place, some(digits)) = title.cut_last(' ') else panic("no number")
  number = digits.to_int() else panic("no number")
  if place == "Room" { @sleeper(number) } else { @queues[place].get(number - 1) }
}

// Everything that this guest could truthfully say.
pub fn Reader.truths(self, me: Text) -> List<Text> {
  @about_my_room(me) + @about_others(me) + @about_queues(me)
}

fn Reader.corridor(self, me: Text) -> List<Int> {
  @corridors.first_where(it => it.has(@doors[me])) else panic("no such door")
}

fn Reader.about_my_room(self, me: Text) -> List<Text> {
  (mine, corridor) = (@doors[me], @corridor(me))
  vacant = corridor.filter(door => @sleeper(door) is none)
  var said: List<Text> = [
    "I was fast asleep on the {ordinal(mine / 100)} floor.",
    "My room number was {if mine % 2 == 0 { "even" } else { "odd" }}.",
    match vacant.size {
      0 => "Every room on my corridor was taken."
      1 => "My corridor had exactly one vacancy."
      else => "My corridor had exactly {spelled(vacant.size)} vacancies."
    },
  ]

  if corridor.first() == mine { said.push("On my corridor, my door was nearest the stairs.") }
  if corridor.last() == mine { said.push("My room was at the very far end of my corridor.") }
  if vacant.has(mine - 1) or vacant.has(mine + 1) {
    said.push("A room next door to mine was vacant.")
  }

  said
}

fn Reader.about_others(self, me: Text) -> List<Text> {
  mine = @doors[me]
  var said = List<Text>()
  for other, theirs in @doors {
    if mine / 100 > theirs / 100 { said.push("I was on a higher floor than {other}.") }
    if other == me or not @corridor(me).has(theirs) { continue }
    said.push("{other} was on my corridor.")
    if (mine - theirs).abs() == 1 { said.push("{other} was right next door.") }
  }

  said
}

fn Reader.about_queues(self, me: Text) -> List<Text> {
  var said = List<Text>()
  for landing, queue in @queues {
    place = queue.find(me) else continue
    if landing == "Street" {
      for other in queue[place + 1..] { said.push("I reached the street sometime before {other}.") }
      continue
    }

    if place > 0 {
      said.push("I was right behind {queue[place - 1]} on the {landing}.")
    }

    if place == queue.size - 1 { said.push("I was last in the queue on the {landing}.") }
    if queue.size == 1 {
      said.push("I had the {landing} all to myself.")
    } else {
      said.push("Counting me, {spelled(queue.size)} of us queued on the {landing}.")
    }
  }

  said
}
