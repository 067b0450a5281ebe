// The guest that the player has picked up, and what a press on each spot does.
import ../rules/guests { Guest }
import ../rules/notes
import ../rules/spots { Mark, Spot }
import ./game

// `from` is none for a guest who was picked from the road.
pub data Held { guest: Guest, from: Spot? }

pub var held: Held? = none

// Whether presses and keys write notes in place of marks.
pub var is_noting = false

// Who a press would write a note about.
pub live subject: Mark = if @held is some(held) { :guest(held.guest) } else { :nobody }

// Why the last press did nothing.
pub var refusal: Text? = none

pub fn pick_up(guest: Guest, from: Spot?) {
  @held = Held { guest, from }
  @refusal = none
}

pub fn let_go() {
  @held = none
  @refusal = none
}

pub fn set_noting(is_on: Bool) {
  @is_noting = is_on
  @refusal = none
}

pub fn refuse(reason: Str) { @refusal = reason }

table not_allowed(mark: Mark) -> Text {
  :guest(guest) => "The clerk's list doesn't allow {guest.title} there."
  :nobody       => "Somebody stood there. The smudged names belong to the guests in the road."
}

pub fn press_unlisted(guest: Guest) {
  if @held == (Held { guest, from: none }) { let_go() } else { pick_up(guest, none) }
}

pub fn press(spot: Spot) {
  occupant = game.sheet.guest_at(game.clues, spot)
  if @is_noting {
    match occupant {
      none => step_note(spot, @subject)
      some(guest) => if @held?.from == spot { let_go() } else { pick_up(guest, spot) }
    }
  } else if @held is some(held)
      and (occupant is none or held.from == spot or spot.accepts(game.clues, :guest(held.guest))) {
    put_down(spot)
  } else if occupant is some(guest) {
    pick_up(guest, spot)
  } else {
    toggle_nobody(spot)
  }
}

// What typing an initial or X does.
pub fn write(spot: Spot, mark: Mark) {
  if @is_noting {
    step_note(spot, mark)
  } else if mark is :guest(guest) {
    pick_up(guest, none)
    put_down(spot)
  } else {
    toggle_nobody(spot)
  }
}

pub fn delete(spot: Spot) {
  if not @is_noting { return rub_out(spot) }
  sheet = game.sheet
  game.change_notes(it => it.clear_shown(sheet, spot))
}

// A guest moves within a row, and is copied from one row to another.
pub fn put_down(spot: Spot) {
  Held { guest, from } = copy @held else return
  let_go()
  if game.sheet.guest_at(game.clues, spot) == guest { return }

  if @is_noting {
    step_note(spot, :guest(guest))
  } else if not spot.accepts(game.clues, :guest(guest)) {
    refuse(not_allowed(:guest(guest)))
  } else if from is some(origin) and game.sheet.find(guest, spot) == origin {
    game.change_marks(sheet => sheet.swap(origin, spot))
  } else {
    game.change_marks(sheet => sheet.put(spot, :guest(guest)))
  }
}

pub fn rub_out(spot: Spot) {
  let_go()
  game.change_marks(sheet => sheet.rub_out(spot))
}

fn toggle_nobody(spot: Spot) {
  let_go()
  if not spot.accepts(game.clues, :nobody) {
    refuse(not_allowed(:nobody))
  } else if game.sheet.marks.get(spot) == :nobody {
    rub_out(spot)
  } else {
    game.change_marks(sheet => sheet.put(spot, :nobody))
  }
}

fn step_note(spot: Spot, about: Mark) {
  (clues, sheet) = (game.clues, game.sheet)
  if about is :guest(guest) and spot.listed(clues) == guest {
    refuse("The clerk's list already has {guest.title} there.")
  } else if not spot.accepts(clues, about) {
    refuse(not_allowed(about))
  } else if notes.hidden_by(sheet, spot, about) is some(marked) {
    word = marked.word_for(sheet.marks[marked])
    refuse("That note would be hidden, since {marked.title(clues)} is marked “{word}”.")
  } else {
    game.change_notes(it => it.step(sheet, spot, about))
  }
}

task drop_refusal_when_notes_change {
  restart on game.notes

  @refusal = none
}

// A refusal, and where a guest was picked up, are about the marks as they were at the time.
task let_go_when_marks_change {
  restart on game.sheet

  let_go()
}
