// The notes that a spot shows, as small initials laid over it.
import widgets/dialog
import ../rules/notes { Note }
import ../rules/spots { Mark, Spot }
import ../state/game
import ../state/hand

// These are in the drawing's units. A note is 13 pixels across on a phone, and the space above the
// notes is left for a door's number or a landing's name.
const note_size = 21
const headroom = 22

pub view Jottings(spot: Spot, noted: [(Mark, Note)]) {
  var is_open = false

  area = game.scene.spots[spot]
  (columns, rows) = (area.width / note_size, (area.height - headroom) / note_size)

  // If they don't all fit, the last row says how many more there are.
  drawn = fit(
    noted,
    if noted.size <= columns * rows { noted.size } else { columns * (rows - 1) },
    hand.subject,
  )
  title = spot.title(game.clues)

  <div class="jottings" data-notes={title} style.--size={note_size} style.--headroom={headroom}>
    for (about, note) in drawn key about {
      <span
        class="jotting {note.name}"
        class.traced={hand.held is not none and about == hand.subject}
        aria-hidden="true"
      >
        if about is :guest(guest) { {guest.initial()} } else { "–" }
      </span>
    }
    if drawn.size < noted.size {
      <button
        class="plain more"
        aria-label="All {noted.size} notes on {title}"
        on.click={@is_open = true}
      >
        <span>"+{noted.size - drawn.size}"</span>
      </button>
    }
  </div>
  if @is_open {
    <AllNotes spot={spot} noted={noted} on.close={@is_open = false}/>
  }
}

// The first `room` notes, except that the last of them gives way to one about `wanted`.
fn fit(noted: [(Mark, Note)], room: Int, wanted: Mark) -> List<(Mark, Note)> {
  var kept: List<(Mark, Note)> = noted[..room]
  if noted[room..].first_where(it => it.0 == wanted) is some(found) { kept[room - 1] = found }
  kept
}

view AllNotes(spot: Spot, noted: [(Mark, Note)], on.close) {
  <dialog.Dialog class="paper light" aria-label="All of a spot's notes" on.close={on.close()}>
    <h2>"Notes on {spot.title(game.clues)}"</h2>
    for kind in Note.all {
      names = noted.filter(it => it.1 == kind).map(it => spot.word_for(it.0))
      if not names.is_empty() {
        <p><b class="kind">"{kind.word}: "</b>{names.join(", ")}</p>
      }
    }
    <footer class="row"><button class="primary" on.click={on.close()}>"Close"</button></footer>
  </dialog.Dialog>
}
