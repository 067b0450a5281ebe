// The choice of hotels.
import widgets/dialog
import ../rules/guests { Guest }
import ../rules/hotel { Hotel }
import ../rules/puzzle { Clues }
import ../rules/venues { Venue }
import ../scene/layout { Area, Layout }
import ../state/game
import ../state/reopening
import ../state/saving
import ../state/travel

pub view Directory(on.close) {
  <dialog.Dialog class="paper light" aria-label="Hotels" on.close={on.close()}>
    <h2>"Where's tonight's drill?"</h2>
    <p>"Each hotel has a fresh puzzle whenever you want one. The bigger ones are harder."</p>
    <div class="hotels">
      for venue in Venue.all { <Listing venue={venue} on.choose={on.close()}/> }
    </div>
    <footer class="row">
      <a
        class="button"
        href={travel.address(reopening.unsolved_after(game.night))}
        on.click={on.close()}
      >
        "Another night here"
      </a>
      <button on.click={on.close()}>"Close"</button>
    </footer>
  </dialog.Dialog>
}

view Listing(venue: Venue, on.choose) {
  is_here = venue == game.night.venue
  night = if is_here and not saving.current.is_solved(game.night) {
    game.night
  } else {
    reopening.night_at(venue)
  }

  is_begun = saving.current.is_begun(night)
  solved = saving.current.solved_at(venue)

  <a
    class="listing venue-{venue.name}"
    href={travel.address(night)}
    aria-current={if is_here { "true" }}
    autofocus={is_here}
    on.click={on.choose()}
  >
    <Miniature scene={sketch(venue)}/>
    <b>{venue.title}</b>
    <small>"{venue.building().room_count()} rooms, {venue.vacancies} vacant"</small>
    <span class="night" class.begun={is_begun}>
      "Night {night.number}"
      if is_begun { ", begun" }
    </span>
    if solved > 0 { <span class="tally">"{solved} solved"</span> }
  </a>
}

// A hotel's shape doesn't depend on its puzzle, which takes a while to set.
fn sketch(venue: Venue) -> Layout {
  building = Hotel(venue.building())
  staying = Guest.all[..building.rooms.size - venue.vacancies]
  Layout(Clues { hotel: building, guests: staying, roll: [], statements: [] })
}

view Miniature(scene: Layout) {
  <svg viewBox="{scene.storey(0).center() - 540} -520 1080 530" aria-hidden="true">
    <g class="walls">
      for floor in 0..=scene.top_floor() { <Block area={scene.storey(floor)}/> }
    </g>
    <g class="lights">
      for spot, area in scene.spots key spot {
        if spot is :room(_) { <Block area={area}/> }
      }
    </g>
  </svg>
}

view Block(area: Area) {
  <rect x={area.left} y={area.top} width={area.width} height={area.height}/>
}
