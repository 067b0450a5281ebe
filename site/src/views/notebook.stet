// The night clerk's notebook, which has all the clues.
import ../rules/statements { Statement }
import ../state/game
import ../state/hand
import ../state/porter
import ../state/replay
import ../state/saving
import ./figure { Face }
import ./help { FireNotice }

pub view Notebook() {
  clues = game.clues

  <aside class="notebook light" aria-label="The night clerk's notebook">
    <header>
      <h2>"{game.night.venue.title}, night {game.night.number}"</h2>
      <p class="census">
        "{clues.hotel.rooms.size} rooms, {clues.guests.size} guests, "
        <strong>{clues.vacancy_count().with_noun("vacancy", "vacancies")}</strong>
      </p>
    </header>
    if game.night.venue == :slippers {
      <p class="story">
        "It's 3 a.m., the fire drill is over, and nobody can remember their room. The plan is blank. "
        "All the night clerk has is this damp list."
      </p>
    }
    <h3>"Who came out when"</h3>
    <ol class="roll">
      for place, listed in clues.roll key place {
        <li>
          if listed is some(guest) {
            {guest.title}
          } else {
            <span class="smudge"><span class="sr-only">"Smudged"</span></span>
          }
          <Ruling is_right={replay.matches_list(place)}/>
        </li>
      }
    </ol>
    <h3>"What they remember"</h3>
    <ul class="statements">
      for at, statement in clues.statements key statement {
        <Testimony statement={statement} at={at}/>
      }
    </ul>
    if saving.current.is_solved(game.night) { <p class="stamp">"All accounted for"</p> }
    <FireNotice/>
  </aside>
}

view Testimony(statement: Statement, at: Int) {
  live is_hinted = porter.hint is some(hint) and hint.cites(statement)

  <li
    class.hinted={@is_hinted}
    class.traced={hand.held is some(held) and statement.mentions(held.guest)}
  >
    <label>
      <Face guest={statement.speaker}/>
      <p><b>"{statement.speaker.title}: "</b>{statement.words(game.clues.hotel)}</p>
      if @is_hinted { <span class="sr-only">" {porter.pointing}"</span> }
      if replay.outcome is some(outcome) {
        <Ruling is_right={not outcome.objections.has(statement)}/>
      } else {
        <input
          type="checkbox"
          data-tip="Tick off"
          checked={game.ticks.has(at)}
          on.change={game.set_tick(at, checked)}
        />
      }
    </label>
  </li>
}

// A tick or a cross, once a replay has shown whether the plan fits a clue.
view Ruling(is_right: Bool?) {
  match is_right {
    some(true) => <span class="ruling" role="img" aria-label="Fits">"✓"</span>
    some(false) => <span class="ruling wrong" role="img" aria-label="Contradicted">"✗"</span>
    none => {}
  }
}
