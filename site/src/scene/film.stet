// Scripts a drill, one flight of stairs after another. Where a guest stands depends only on the
// time, so a replay can be paused or wound back. Times are in milliseconds.
import ../rules/guests { Guest }
import ../rules/hotel { Drill, Hotel }
import ../rules/wings { Side }
import ./layout { Area, Layout, floor_height, place_width }

const gathering_time = 700
pub const turn_time = 520
const step_time = 280
const stairs_time = 480
const time_to_walk_a_unit = 2

pub data Pose { time: Int, x: Int, y: Int, opacity: Int = 100 }

// One guest's trip down one flight. It's unopposed if the other side has run out.
pub data Turn { landing: Int, side: Side, is_unopposed: Bool, start: Int, arrival: Int }

pub type Film {
  tracks: Map<Guest, List<Pose>> = Map(),
  // The key is the landing, and the place in its queue.
  pub readonly turns: Map<(Int, Int), Turn> = Map(),
  pub readonly landing_starts: List<Int> = [],
  pub readonly length: Int = 0,
}

pub fn Film.new(hotel: Hotel, scene: Layout, drill: Drill) -> Film {
  var film = Film {}
  for room, sleeper in drill.plan {
    guest = sleeper else continue
    door = scene.spots[:room(room)]
    film.tracks[guest] = [Pose { time: 0, x: door.center(), y: door.bottom() }]
  }

  for landing in 0..hotel.landings.size {
    film.landing_starts.push(film.length)
    for side in Side.all { film.add_side(hotel, scene, drill, landing, side) }
  }

  film
}

fn Film.add_side(edit self, hotel: Hotel, scene: Layout, drill: Drill, landing: Int, side: Side) {
  (places, rivals) = places_by_side(hotel, drill, landing, side)
  opening = @landing_starts[landing]
  starts = places.map(place => opening + gathering_time + (place + 1) * turn_time - step_time)
  for rank, place in places {
    edit track = @tracks[drill.queues[landing][place]]
    wait_in_line(edit track, scene.stairheads[landing], side, opening, starts[..=rank])
    goal = scene.spots[:queue(landing, place)]
    if landing == hotel.street() { go_outside(edit track, goal) } else { go_down(edit track, goal) }

    arrival = latest(track).time
    is_unopposed = rivals.all(rival => rival < place) and (place == 0 or places.has(place - 1))
    @turns[(landing, place)] = Turn { landing, side, is_unopposed, start: starts[rank], arrival }
    @length = max(@length, arrival)
  }
}

// The places in a landing's queue that go to this side, and those that go to the other.
fn places_by_side(hotel: Hotel, drill: Drill, landing: Int, side: Side) -> (List<Int>, List<Int>) {
  stairs = hotel.landings[landing]
  left_rooms = drill.plan[stairs.first_room..stairs.first_room + hotel.rooms_behind(stairs.left)]
  places = List.filled_by(drill.queues[landing].size, place => place)
  (left, right) = wings.unmerge(places, stairs.first, left_rooms.count(it => it is not none))
  if side == :left { (left, right) } else { (right, left) }
}

// Joins the line, and moves up one place at each of `starts`, the last of which reaches the stairs.
fn wait_in_line(edit track: List<Pose>, head: Area, side: Side, opening: Int, starts: [Int]) {
  stand_until(edit track, opening)
  walk(edit track, line_x(head, side, starts.size), head.bottom(), gathering_time)
  for gone, start in starts {
    stand_until(edit track, start)
    walk(edit track, line_x(head, side, starts.size - gone - 1), head.bottom(), step_time)
  }
}

fn line_x(head: Area, side: Side, steps_away: Int) -> Int {
  if steps_away == 0 { return head.center() }
  distance = steps_away * place_width - place_width / 2
  if side == :left { head.left - distance } else { head.right() + distance }
}

fn go_down(edit track: List<Pose>, goal: Area) {
  top = latest(track)
  for third, swing in [16, -16, 0] {
    walk(edit track, top.x + swing, top.y + (third + 1) * floor_height / 3, stairs_time / 3)
  }

  walk(
    edit track,
    goal.center(),
    goal.bottom(),
    (goal.center() - top.x).abs() * time_to_walk_a_unit,
  )
}

// The last flight is hidden by the front wall. Outside, a guest passes behind those who are there.
fn go_outside(edit track: List<Pose>, goal: Area) {
  top = latest(track)
  track.push(Pose { time: top.time + stairs_time / 3, x: top.x, y: top.y + 12, opacity: 0 })
  track.push(Pose { time: top.time + stairs_time / 2, x: top.x, y: 0, opacity: 0 })
  walk(edit track, top.x, 6, stairs_time / 2)
  walk(edit track, goal.center(), 12, (goal.center() - top.x).abs() * time_to_walk_a_unit)
  walk(edit track, goal.center(), goal.bottom(), step_time / 2)
}

fn latest(track: [Pose]) -> Pose { track[track.size - 1] }

fn stand_until(edit track: List<Pose>, time: Int) { track.push(Pose { ..latest(track), time }) }

fn walk(edit track: List<Pose>, x: Int, y: Int, duration: Int) {
  track.push(Pose { time: latest(track).time + duration, x, y })
}

pub fn Film.pose(self, guest: Guest, time: Int) -> Pose {
  require time >= 0

  track = @tracks[guest]
  next = track.find_where(pose => pose.time > time) else return Pose { ..latest(track), time }
  (from, to) = (track[next - 1], track[next])
  (part, whole) = (time - from.time, to.time - from.time)
  Pose {
    time,
    x: from.x + (to.x - from.x) * part / whole,
    y: from.y + (to.y - from.y) * part / whole,
    opacity: from.opacity + (to.opacity - from.opacity) * part / whole,
  }
}

pub fn Film.has_filled(self, landing: Int, place: Int, time: Int) -> Bool {
  @turns.get((landing, place)) is some(turn) and turn.arrival <= time
}

pub fn Film.commentary(self, hotel: Hotel, time: Int) -> Text {
  landing = @landing_starts.count(start => start <= time) - 1
  heading = "Down to the {hotel.landing_name(landing)}."
  unopposed = @turns.values()
    .first_where(turn => turn.landing == landing and turn.is_unopposed and turn.start <= time)
  match unopposed?.side {
    some(:left) => "{heading} The right has run out, so the left continues."
    some(:right) => "{heading} The left has run out, so the right continues."
    none => "{heading} They take turns, and the {hotel.landings[landing].first.name} goes first."
  }
}
