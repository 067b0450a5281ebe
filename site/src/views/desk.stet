// The bar under the picture, which says what to do next and has the buttons for it.
import icons { Icon }
import widgets/dialog
import ../rules/hints { Hint }
import ../state/game
import ../state/hand { Held }
import ../state/porter
import ../state/replay
import ./figure { Face }
import ./replay_controls { ReplayControls }

pub view Desk() {
  <footer class="desk" class.noting={hand.is_noting and replay.showing is none} tabindex="-1">
    if replay.showing is none { <Tools/> }
    if replay.showing is some(shown) {
      <ReplayControls shown={shown}/>
    } else if porter.hint is some(hint) and (hand.held is none or hand.is_noting) {
      // A guest stays in hand from one note to the next, and mustn't keep the hint out of reach.
      <Advice hint={hint}/>
    } else if hand.held is some(held) {
      <Holding held={held}/>
    } else {
      <Working/>
    }

    // This is there even when it's empty, since a screen reader announces only a change.
    <div class="sr-only" aria-live="polite" aria-atomic="true">
      if porter.hint is some(hint) { {hint.subjects(game.clues)} }
    </div>
  </footer>
}

// These keep their places, whatever else the bar is showing.
view Tools() {
  <div class="row tools">
    <button
      class.primary={hand.is_noting}
      aria-label="Notes"
      aria-pressed={hand.is_noting}
      data-tip="Write notes"
      data-tip-keys="N"
      on.click={hand.set_noting(not hand.is_noting)}
    >
      <Icon name={icons.pencil}/><span class="wide-only">"Notes"</span>
    </button>
    <button
      class="ghost icon"
      aria-label="Undo"
      data-tip="Undo"
      disabled={not game.history.can_undo()}
      on.click={game.undo_change()}
    >
      <Icon name={icons.undo_2}/>
    </button>
    <button
      class="ghost icon"
      aria-label="Redo"
      data-tip="Redo"
      disabled={not game.history.can_redo()}
      on.click={game.redo_change()}
    >
      <Icon name={icons.redo_2}/>
    </button>
  </div>
}

view Holding(held: Held) {
  <Face guest={held.guest}/>
  <p role="status">
    if hand.is_noting {
      {
        hand.refusal
          else "Noting {held.guest.title}. Choose a spot once for “maybe”, and twice for “not”."
      }
    } else {
      "Where was {held.guest.title}? Choose a door, or a place in a queue."
    }
  </p>
  <div class="row">
    if held.from is some(spot) and game.sheet.marks.has(spot) {
      <button on.click={hand.rub_out(spot)}><Icon name={icons.eraser}/>"Rub out"</button>
    }
    <button on.click={hand.let_go()}>"Never mind"</button>
  </div>
}

view Advice(hint: Hint) {
  if hand.held is some(held) { <Face guest={held.guest}/> }
  <p role="status">
    if hand.refusal is some(reason) {
      "{reason} "
    } else if hand.held is some(held) {
      "Noting {held.guest.title}. "
    }
    {hint.words()}
  </p>
  <div class="row" id={porter.replies_id}>
    <button on.click={porter.accept()}>
      if hint.reason is :follows_from(_) { "Show me" } else { "Rub out" }
    </button>
    if hand.held is none {
      <button on.click={porter.dismiss()}>"Thank you"</button>
    } else {
      <button on.click={hand.let_go()}>"Never mind"</button>
    }
  </div>
}

view Working() {
  <p role="status">{hand.refusal else progress()}</p>
  <div class="row">
    <button
      class="ghost icon"
      aria-label="Rub out everything"
      data-tip="Rub out everything"
      disabled={
        game.sheet.marks.is_empty() and game.notes.written.is_empty() and game.ticks.is_empty()
      }
      on.click={ask_to_clear()}
    >
      <Icon name={icons.eraser}/>
    </button>
    <button
      id={porter.ask_id}
      aria-label="Ask the porter"
      data-tip="Get a hint"
      on.click={porter.ask()}
    >
      <Icon name={icons.concierge_bell}/><span class="wide-only">"Ask the porter"</span>
    </button>
    <button class="alarm" disabled={game.homeless > 0} on.click={replay.start()}>
      <Icon name={icons.bell_ring}/>"Sound the alarm"
    </button>
  </div>
}

action ask_to_clear() {
  skip if running

  is_sure = await dialog.confirm(
    "Rub out everything?",
    detail: "This clears the night's marks and notes, and your ticks on its statements.",
    accept: "Rub it all out",
    is_destructive: true,
  )

  if is_sure { game.clear() }
}

fn progress() -> Text {
  if hand.is_noting {
    return "Notes are on. Pick a guest and then a spot, or just a spot for nobody."
  }

  if game.homeless == game.clues.guests.size {
    return "Pick a guest from the street, and then the room you think was theirs."
  }

  match game.homeless {
    0 => "Everyone has a room. Will they come out in the right order?"
    1 => "1 guest still needs a room."
    else => "{game.homeless} guests still need a room."
  }
}
