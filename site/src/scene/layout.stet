// Where everything goes in the cutaway drawing. The front doorstep is at (0, 0), and y runs down.
import ../rules/hotel { Source }
import ../rules/puzzle { Clues }
import ../rules/spots { Spot }

pub const floor_height = 100
pub const stairs_width = 64
const room_width = 72
pub const place_width = 44
const street_place_width = 62
const figure_height = 68
const slab_height = 8

// The pavement and the road have room below each guest's feet for a name.
pub const pavement_y = 34
pub const road_y = 146
const caption_height = 24
const roof_height = 84
const margin = 22

// A box whose bottom edge is the floor that someone stands on.
pub data Area { left: Int, top: Int, width: Int, height: Int }

// A corridor or a landing.
pub data Hall { source: Source, area: Area }

pub type Layout {
  pub readonly halls: List<Hall> = [],
  pub readonly spots: Map<Spot, Area> = Map(),
  // The top of the stairs that lead down to each landing.
  pub readonly stairheads: Map<Int, Area> = Map(),
}

pub fn Area.right(self) -> Int { @left + @width }
pub fn Area.bottom(self) -> Int { @top + @height }
pub fn Area.center(self) -> Int { @left + @width / 2 }

pub fn Layout.new(clues: Clues) -> Layout {
  var layout = Layout {}
  layout.add_stairs(clues, clues.hotel.street(), 0)

  street = spots.along(clues, :landing(clues.hotel.street()))
  for place, spot in street {
    layout.spots[spot] = layout.outside(place, street.size, pavement_y)
  }

  layout
}

fn Layout.add_stairs(edit self, clues: Clues, landing: Int, x: Int) {
  foot = clues.hotel.landings[landing]
  head = on_floor(foot.floor + 1, x - stairs_width / 2, x + stairs_width / 2)
  @stairheads[landing] = head
  @add_hall(clues, foot.left, foot.floor + 1, head.left, -1)
  @add_hall(clues, foot.right, foot.floor + 1, head.right(), 1)
}

// A hall runs away from the stairs that it queues for. A landing ends under the stairs that feed
// it.
fn Layout.add_hall(
  edit self,
  clues: Clues,
  source: Source,
  floor: Int,
  start: Int,
  direction: Int,
) {
  step = direction * (if source is :corridor(_) { room_width } else { place_width })
  var end = start
  for spot in spots.along(clues, source) {
    @spots[spot] = on_floor(floor, end, end + step)
    end += step
  }

  if source is :landing(landing) {
    @add_stairs(clues, landing, end + direction * stairs_width / 2)
    end += direction * stairs_width
  }

  @halls.push(Hall { source, area: on_floor(floor, start, end) })
}

fn on_floor(floor: Int, from: Int, to: Int) -> Area {
  height = floor_height - slab_height
  Area {
    left: min(from, to),
    top: -floor * floor_height - height,
    width: (to - from).abs(),
    height,
  }
}

// One of `count` places in a line that's centered in front of the hotel.
pub fn Layout.outside(self, place: Int, count: Int, y: Int) -> Area {
  left = @storey(0).center() + (2 * place - count) * street_place_width / 2
  Area { left, top: y - figure_height, width: street_place_width, height: figure_height }
}

pub fn Layout.top_floor(self) -> Int {
  @halls.map(hall => -hall.area.bottom() / floor_height).max() else 0
}

// Each storey is wide enough to hold up everything above it.
pub fn Layout.storey(self, floor: Int) -> Area {
  carried = @halls.map(hall => hall.area).filter(area => area.bottom() <= -floor * floor_height)
  left = carried.map(area => area.left).min() else 0
  right = carried.map(area => area.right()).max() else 0
  on_floor(floor, left, right)
}

// The whole picture.
pub fn Layout.frame(self) -> Area {
  ground = @storey(0)
  top = @storey(@top_floor()).top - roof_height
  Area {
    left: ground.left - margin,
    top,
    width: ground.width + 2 * margin,
    height: road_y + caption_height - top,
  }
}

// Whether this stretch of wall has been cut away to show the inside.
pub fn Layout.is_cut_away(self, wall: Area) -> Bool {
  @halls.any(hall => hall.area.overlaps(wall)) or @stairheads.any((_, head) => head.overlaps(wall))
}

fn Area.overlaps(self, other: Area) -> Bool {
  @left < other.right()
    and other.left < @right()
    and @top < other.bottom()
    and other.top < @bottom()
}

// The nearest spot in a direction, where one of `across` and `down` is 1 or -1, and the other is 0.
pub fn Layout.neighbor(self, spot: Spot, across: Int, down: Int) -> Spot? {
  here = @spots[spot]
  ahead = @spots.keys().filter(other => {
    (x, y) = here.offset_to(@spots[other])
    if down == 0 { y == 0 and x * across > 0 } else { y * down > 0 }
  })

  ahead.min_by(other => {
    (x, y) = here.offset_to(@spots[other])
    (y.abs(), x.abs())
  })
}

fn Area.offset_to(self, other: Area) -> (Int, Int) {
  (other.center() - @center(), other.bottom() - @bottom())
}

pub fn Layout.spot_at(self, x: Int, y: Int) -> Spot? {
  point = Area { left: x, top: y, width: 1, height: 1 }
  @spots.keys().first_where(spot => @spots[spot].overlaps(point))
}
