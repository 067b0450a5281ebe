// The puzzle that's open.
import router
import ../rules/setter
import ../rules/venues { Night, NightNumber, Venue }
import ../scene/layout { Layout }

pub var night = night_in_address() else Night { venue: :slippers, number: 1 }

pub live puzzle = setter.set(@night.venue, @night.number)
pub live clues = @puzzle.clues
pub live scene = Layout(@clues)
pub live frame = @scene.frame()

fn night_in_address() -> Night? {
  venue = try Venue.from_name(try router.query("hotel"))
  number = try (try router.query("night")).to_int()
  Night { venue, number: try NightNumber.of(number) }
}
