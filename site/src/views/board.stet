// The rooms, the scratch queues and the guests outside, as buttons over the drawing.
import ../rules/guests { Guest }
import ../rules/notes { Note }
import ../rules/spots { Mark, Spot }
import ../scene/layout { road_y }
import ../state/carrying
import ../state/game
import ../state/hand { Held }
import ../state/keys
import ../state/porter
import ./deal_dialog { StairsButton }
import ./figure { Figure }
import ./fittings { Door, Outline }
import ./jottings { Jottings }
import ./overlay { Overlay }

live first_hinted: Spot? = porter.hint?.spots.first()

pub view Board() {
  live in_reading_order = game.scene.spots.keys()
    .sorted_by(spot => (game.scene.spots[spot].top, game.scene.spots[spot].left))

  // On a phone, the spots of a hint may all have been scrolled out of sight.
  task show_hint {
    restart on @first_hinted

    if @first_hinted is none { return }
    await next_draw()
    Window.scroll_into_view("first-hinted")
  }

  for spot in @in_reading_order key spot { <SpotButton spot={spot}/> }

  for landing in 0..game.clues.hotel.landings.size { <StairsButton landing={landing}/> }

  unlisted = game.clues.unlisted()

  for place, guest in unlisted key guest {
    <Overlay area={game.scene.outside(place, unlisted.size, road_y)}>
      if place == 0 { <p class="road-note">"Smudged off the list:"</p> }
      <UnlistedButton guest={guest}/>
    </Overlay>
  }
}

view SpotButton(spot: Spot) {
  live mark = game.sheet.shown(game.clues, spot)
  live guest: Guest? = if @mark is some(:guest(occupant)) { occupant } else { none }
  live noted = game.notes.shown_at(game.sheet, spot)
  live is_outside = spot.is_in_street(game.clues)
  live is_hinted = porter.hint is some(hint) and hint.spots.has(spot)

  area = game.scene.spots[spot]

  <Overlay area={area}>
    <button
      id={if @first_hinted == spot { "first-hinted" }}
      class="plain spot"
      class.outside={@is_outside}
      class.penciled={@is_outside and spot.listed(game.clues) is none}
      class.traced={@guest is not none and hand.held?.guest == @guest}
      class.hinted={@is_hinted}
      data-spot={spot.title(game.clues)}
      aria-label="{spot.title(game.clues)}: {describe(spot, @mark, @noted)}"
      aria-description={if @is_hinted { porter.pointing }}
      aria-pressed={hand.held?.from == spot}
      on.click={hand.press(spot)}
      on.pointerdown={
        if @guest is some(guest) { carrying.begin(Held { guest, from: spot }, event) }
      }
      on.keydown={keys.press_on(spot, event)}
    >
      <svg viewBox="{-area.width / 2} {-area.height} {area.width} {area.height}" aria-hidden="true">
        match spot {
          :room(room) => <Door number={game.clues.hotel.rooms[room].number} mark={@mark}/>
          :queue(_, place) => <Outline
            label={if @is_outside { "?" } else { "{place + 1}" }}
            mark={@mark}
          />
        }
        if @guest is some(guest) {
          <g class="occupant" key={guest}><Figure guest={guest}/></g>
        }
      </svg>
      if @is_outside and spot is :queue(_, place) {
        <span class="caption"><b>"{place + 1}"</b>" {@guest?.title else ""}"</span>
        if @guest is some(guest) { <KeyTag guest={guest}/> }
      }
    </button>
    if not @noted.is_empty() { <Jottings spot={spot} noted={@noted}/> }
  </Overlay>
}

fn describe(spot: Spot, mark: Mark?, noted: [(Mark, Note)]) -> Text {
  var words: Text = if mark is some(written) { spot.word_for(written) } else { "blank" }
  for (about, note) in noted { words.add(", {note.word} {spot.word_for(about)}") }
  words
}

view UnlistedButton(guest: Guest) {
  <button
    class="plain spot outside"
    class.traced={hand.held?.guest == guest}
    class.accounted={game.sheet.find(guest, :queue(game.clues.hotel.street(), 0)) is not none}
    aria-label="Unlisted: {guest.title}"
    aria-pressed={hand.held == Held { guest, from: none }}
    on.click={hand.press_unlisted(guest)}
    on.pointerdown={carrying.begin(Held { guest, from: none }, event)}
  >
    <svg viewBox="-31 -68 62 68" aria-hidden="true"><Figure guest={guest}/></svg>
    <span class="caption">{guest.title}</span>
    <KeyTag guest={guest}/>
  </button>
}

// Shows at a glance who has been given a room.
view KeyTag(guest: Guest) {
  if game.sheet.find(guest, :room(0)) is some(:room(room)) {
    <span class="key-tag">"{game.clues.hotel.rooms[room].number}"</span>
  }
}
