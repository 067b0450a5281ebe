// The replay, drawn over the hotel. Guests leave a faint trace in their room and in each queue.
import ../rules/spots { Spot }
import ../scene/film { Film }
import ../state/game
import ../state/replay { Showing }
import ../rules/guests { Guest }
import ./figure { Figure }
import ./fittings { Door, Outline }

pub view Procession(shown: Showing) {
  for spot, area in game.scene.spots key spot {
    <g transform="translate({area.center()} {area.bottom()})" data-trace={spot.title(game.clues)}>
      if spot is :queue(_, place) and spot.is_in_street(game.clues) {
        <RollCall shown={shown} place={place}/>
      } else {
        <Trace shown={shown} spot={spot}/>
      }
    </g>
  }

  // Those who come out later are drawn first, since they pass behind the others.
  for place, guest in shown.drill.queues[game.clues.hotel.street()].reversed() key guest {
    <Walker film={shown.film} guest={guest} place={place}/>
  }
}

view Trace(shown: Showing, spot: Spot) {
  live has_passed =
    spot is not :queue(landing, place) or shown.film.has_filled(landing, place, replay.time)

  mark = spot.truth(shown.drill)

  match spot {
    :room(room) => <Door number={game.clues.hotel.rooms[room].number} mark={mark}/>
    :queue(_, place) => if not @has_passed {
      <g class="waiting"><Outline label="{place + 1}" mark={none}/></g>
    }
  }
  if @has_passed and mark is :guest(guest) { <g class="trace"><Figure guest={guest}/></g> }
}

// The name under a place is the list's until someone arrives, and then it's their own.
view RollCall(shown: Showing, place: Int) {
  live is_right = replay.matches_list(place)
  live has_arrived = shown.film.has_filled(game.clues.hotel.street(), place, replay.time)

  <text class="name" class.right={@is_right == true} class.wrong={@is_right == false} y="16">
    if @has_arrived {
      if @is_right is some(matches) {
        if matches { "✓ " } else { "✗ " }
      }
      {shown.drill.queues[game.clues.hotel.street()][place].title}
    } else {
      {game.clues.roll[place]?.title else "?"}
    }
  </text>
}

view Walker(film: Film, guest: Guest, place: Int) {
  live pose = film.pose(guest, replay.time)
  live is_walking = film.pose(guest, replay.time + 40).x != @pose.x
  live waddle = if @is_walking { 6.0 * (F64(replay.time) / 45.0).sin() } else { 0.0 }

  <g
    data-walker={guest.title}
    transform="translate({@pose.x} {@pose.y}) rotate({@waddle.to_fixed(1)})"
    opacity={F64(@pose.opacity) / 100.0}
  >
    <g class.cheering={replay.is_triumph} style.animation-delay="{place * 70}ms">
      <Figure guest={guest}/>
    </g>
  </g>
}
