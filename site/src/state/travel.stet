// Keeps the address and the open night in step, so that links and the Back button work. Nothing
// that was under way in one night carries over to the next.
import router
import ../rules/venues { Night }
import ./carrying
import ./game
import ./hand
import ./porter
import ./presses
import ./replay

pub fn address(night: Night) -> Href { "?hotel={night.venue.name}&night={night.number}" }

task follow_address {
  restart on router.url

  wanted = game.night_in_address() else {
    router.replace(address(game.night))
    return
  }

  if wanted == game.night { return }
  hand.let_go()
  hand.set_noting(false)
  porter.dismiss()
  replay.close()
  game.open(wanted)
}

// `follow_address` has emptied the hand. A pointer that's still down mustn't fill it again, or land
// on the new night, and nor must a press that's made while that's being set. This runs for the
// page's first night too.
task end_presses {
  restart on game.night

  carrying.stop()
  presses.wait_for_night()
}
