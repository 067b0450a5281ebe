// The bar under the picture, which says what to do next and has the buttons for it.
import icons { Icon }
import ../state/game
import ../state/hand { Held }
import ../state/replay
import ./figure { Face }
import ./replay_controls { ReplayControls }

pub view Desk() {
  <footer class="desk" tabindex="-1">
    if replay.showing is some(shown) {
      <ReplayControls shown={shown}/>
    } else if hand.held is some(held) {
      <Holding held={held}/>
    } else {
      <Working/>
    }
  </footer>
}

view Holding(held: Held) {
  <Face guest={held.guest}/>
  <p role="status">"Where was {held.guest.title}? Choose a door, or a place in a queue."</p>
  <div class="row">
    if held.from is some(spot) and game.sheet.marks.has(spot) {
      <button on.click={hand.rub_out(spot)}><Icon name={icons.eraser}/>"Rub out"</button>
    }
    <button on.click={hand.let_go()}>"Never mind"</button>
  </div>
}

view Working() {
  <p role="status">{hand.refusal else progress()}</p>
  <div class="row">
    <button
      class="ghost icon"
      aria-label="Undo"
      data-tip="Undo"
      disabled={not game.history.can_undo()}
      on.click={game.undo_change()}
    >
      <Icon name={icons.undo_2}/>
    </button>
    <button
      class="ghost icon"
      aria-label="Redo"
      data-tip="Redo"
      disabled={not game.history.can_redo()}
      on.click={game.redo_change()}
    >
      <Icon name={icons.redo_2}/>
    </button>
    <button
      class="ghost icon"
      aria-label="Rub out everything"
      data-tip="Rub out everything"
      disabled={game.sheet.marks.is_empty()}
      on.click={game.clear()}
    >
      <Icon name={icons.eraser}/>
    </button>
    <button class="alarm" disabled={game.homeless > 0} on.click={replay.start()}>
      <Icon name={icons.bell_ring}/>"Sound the alarm"
    </button>
  </div>
}

fn progress() -> Text {
  if game.homeless == game.clues.guests.size {
    return "Pick a guest from the street, and then the room you think was theirs."
  }

  match game.homeless {
    0 => "Everyone has a room. Will they come out in the right order?"
    1 => "1 guest still needs a room."
    else => "{game.homeless} guests still need a room."
  }
}
