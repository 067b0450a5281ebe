// What a right answer earns: fireworks over the roof, and the way on to the next puzzle.
import icons { Icon }
import ../scene/layout { Area }
import ../state/game
import ../state/reopening
import ../state/travel

const rockets = 7

pub view Fireworks(frame: Area) {
  for rocket in 0..rockets {
    x = frame.left + frame.width * (2 * rocket + 1) / (2 * rockets)
    <g transform="translate({x} {frame.top + 35 + rocket * 37 % 30})">
      <g
        class="burst"
        stroke="hsl({rocket * 53} 100% 72%)"
        style.animation-delay="{rocket * 3 % rockets * 230}ms"
      >
        for angle in 0..360 by 24 { <path d="M0-20v-5M0-33v-18" transform="rotate({angle})"/> }
      </g>
    </g>
  }
}

pub view Onward() {
  <nav class="onward row" aria-label="More puzzles">
    <a class="button" href={travel.address(reopening.unsolved_after(game.night))}>
      "Stay another night"
    </a>
    if game.night.venue.next() is some(venue) {
      <a class="button primary" href={travel.address(reopening.night_at(venue))}>
        "On to {venue.title}"<Icon name={icons.arrow_right}/>
      </a>
    }
  </nav>
}
