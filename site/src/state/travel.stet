// Keeps the address and the open night in step, so that links and the Back button work.
import router
import ../rules/venues { Night }
import ./game
import ./hand
import ./porter
import ./replay

pub fn address(night: Night) -> Href { "?hotel={night.venue.name}&night={night.number}" }

task follow_address {
  restart on router.url

  wanted = game.night_in_address() else {
    router.replace(address(game.night))
    return
  }

  if wanted == game.night { return }
  hand.let_go()
  hand.set_noting(false)
  porter.dismiss()
  replay.close()
  game.open(wanted)
}
