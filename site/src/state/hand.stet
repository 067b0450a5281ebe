// The guest that the player has picked up, and what a press on each spot does.
import ../rules/guests { Guest }
import ../rules/spots { Spot }
import ./game

// `from` is none for a guest who was picked from the road.
pub data Held { guest: Guest, from: Spot? }

pub var held: Held? = none

// Why the last press did nothing.
pub var refusal: Text? = none

pub fn pick_up(guest: Guest, from: Spot?) {
  @held = Held { guest, from }
  @refusal = none
}

pub fn let_go() {
  @held = none
  @refusal = none
}

pub fn refuse(reason: Str) { @refusal = reason }

pub fn press_unlisted(guest: Guest) {
  if @held == (Held { guest, from: none }) { let_go() } else { pick_up(guest, none) }
}

pub fn press(spot: Spot) {
  occupant = game.sheet.guest_at(game.clues, spot)
  if @held is some(held)
      and (occupant is none or held.from == spot or spot.accepts(game.clues, :guest(held.guest))) {
    put_down(spot)
  } else if occupant is some(guest) {
    pick_up(guest, spot)
  } else {
    toggle_nobody(spot)
  }
}

// A guest moves within a row, and is copied from one row to another.
pub fn put_down(spot: Spot) {
  Held { guest, from } = copy @held else return
  let_go()
  if game.sheet.guest_at(game.clues, spot) == guest { return }

  if not spot.accepts(game.clues, :guest(guest)) {
    refuse("The clerk's list doesn't allow {guest.title} there.")
  } else if from is some(origin) and game.sheet.find(guest, spot) == origin {
    game.change(sheet => sheet.swap(origin, spot))
  } else {
    game.change(sheet => sheet.put(spot, :guest(guest)))
  }
}

pub fn rub_out(spot: Spot) {
  let_go()
  game.change(sheet => sheet.rub_out(spot))
}

pub fn toggle_nobody(spot: Spot) {
  let_go()
  if not spot.accepts(game.clues, :nobody) {
    refuse("Somebody stood there. The smudged names belong to the guests in the road.")
  } else if game.sheet.marks.get(spot) == :nobody {
    rub_out(spot)
  } else {
    game.change(sheet => sheet.put(spot, :nobody))
  }
}

// A refusal, and where a guest was picked up, are about the marks as they were at the time.
task let_go_when_marks_change {
  restart on game.sheet

  let_go()
}
