// The porter, who gives hints.
import page
import ../rules/hints { Hint, Reason }
import ../rules/sheet { Sheet }
import ../rules/spots { Spot }
import ./game
import ./hand
import ./presses
import ./saving

// What a screen reader is told at each spot or statement of a hint.
pub const pointing = "The porter means this."

// The desk gives these ids to "Ask the porter", and to the row of a hint's buttons. `ask` finds
// them by those.
pub const ask_id = "ask"
pub const replies_id = "replies"

var given: Hint? = none
var sheet_when_asked = Sheet()

// A spot drops out of the hint once the player has done something about it.
pub live hint: Hint? = @given.map(it => {
  Hint { ..it, spots: it.spots.filter(spot => still_glows(it.reason, spot)) }
})

fn still_glows(reason: Reason, spot: Spot) -> Bool {
  if reason == :wrong_note {
    return hints.has_wrong_note(game.puzzle, game.sheet, game.notes, spot)
  }

  game.sheet.marks.get(spot) == @sheet_when_asked.marks.get(spot)
}

// A deduction may rest on any of the marks that were there when the porter was asked.
live has_lost_a_mark =
  @sheet_when_asked.marks.any((spot, mark) => game.sheet.marks.get(spot) != mark)

pub fn ask() {
  // Finding a hint can take a second, and "Show me" may appear where this button was. Rule 16 in
  // README.md depends on dropping an impatient second press, which would otherwise choose it.
  button = page.rect("#{ask_id}") else panic("it has just been pressed")
  presses.wait_for_hint(button, replies_id)

  hand.let_go()
  asked_at = Clock.monotonic()
  @given = hints.advise(game.puzzle, game.sheet, game.notes)
  saving.catch_up_if_busy_since(asked_at)
  @sheet_when_asked = game.sheet
  if @given is none {
    hand.refuse("The porter has nothing to add. Sound the alarm!")
  }
}

pub fn dismiss() { @given = none }

pub fn accept() {
  advice = @hint else return
  puzzle = game.puzzle
  if advice.reason == :wrong_note {
    sheet = game.sheet
    game.change_notes(noted => advice.rub_out_notes(puzzle, sheet, edit noted))
  } else {
    game.change_marks(sheet => advice.apply(puzzle, edit sheet))
  }

  dismiss()
}

// Scratch queues and notes are optional, so a hint about them mustn't stand between a full plan and
// the alarm.
task leave_when_done {
  run while @hint is some(advice)
    and (advice.spots.is_empty()
      or (advice.reason is :follows_from(_) and @has_lost_a_mark)
      or (advice.reason != :mistake and game.homeless == 0))

  dismiss()
}
