import random
import ../rules/setter
import ../rules/spots { sample_clues }
import ../rules/venues { Venue }

test "in every hotel, each spot and stairhead has its own part of the picture" {
  clues = setter.set(Venue.all[each(0..Venue.all.size)], 1).clues
  layout = Layout(clues)
  frame = layout.frame()
  areas = spots.all(clues).map(spot => layout.spots[spot]) + layout.stairheads.values()
  for area in areas {
    expect areas.count(other => other.overlaps(area)) == 1
    expect frame.left < area.left and area.right() < frame.right()
    expect frame.top < area.top and area.bottom() < frame.bottom()
  }

  for at, room in clues.hotel.rooms {
    next = clues.hotel.rooms.find_where(other => other.number == room.number + 1) else continue
    expect layout.spots[:room(at)].left < layout.spots[:room(next)].left
  }
}

test "in every hotel, each queue is drawn on its own side and floor, in order from the stairs" {
  var rng = random.new(0)
  (clues, _) = setter.shuffled_night(Venue.all[each(0..Venue.all.size)], edit rng)
  layout = Layout(clues)
  for at, landing in clues.hotel.landings {
    head = layout.stairheads[at]
    left = spots.along(clues, landing.left).map(spot => layout.spots[spot])
    right = spots.along(clues, landing.right).map(spot => layout.spots[spot])
    row = left.reversed() + [head] + right
    for i in 1..row.size {
      expect row[i - 1].right() == row[i].left and row[i - 1].bottom() == row[i].bottom()
    }
  }

  for at, room in clues.hotel.rooms {
    expect layout.spots[:room(at)].bottom() == -(room.number / 100) * floor_height
  }
}

test "the front of each queue touches its stairs, and the back is under the stairs from above" {
  layout = Layout(sample_clues)
  expect layout.spots[:room(0)].right() == layout.stairheads[1].left
  expect layout.spots[:queue(0, 0)].left == layout.stairheads[1].right()
  expect layout.spots[:queue(0, 4)].right() == layout.stairheads[0].left
  expect layout.stairheads[0].bottom() == -200 and layout.spots[:queue(0, 0)].bottom() == -100
}
