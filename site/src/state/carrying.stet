// Dragging a guest, which does the same as picking them up and putting them down.
import page
import extra/sortable/dragging
import ../rules/spots { Spot }
import ./game
import ./hand { Held }

live drag = dragging.drag<Held>(
  on.lift: hand.pick_up(value.guest, value.from),
  on.follow: {},
  on.drop: if spot_under_pointer() is some(spot) { hand.put_down(spot) } else { hand.let_go() },
  on.cancel: hand.let_go(),
)

pub live is_carrying = @drag.is_lifted
pub live pointer = @drag.pointer

pub fn begin(held: Held, event: PointerEvent) { @drag.begin(held, event.handle) }

// Ends a drag, or a press that might become one. `travel` does this when the night changes.
pub fn stop() { @drag.stop() }

fn spot_under_pointer() -> Spot? {
  picture = try page.rect("#scene")
  scale = F64(game.frame.width) / picture.width
  x = try ((@drag.pointer.x - picture.x) * scale).to_int()
  y = try ((@drag.pointer.y - picture.y) * scale).to_int()
  game.scene.spot_at(game.frame.left + x, game.frame.top + y)
}
