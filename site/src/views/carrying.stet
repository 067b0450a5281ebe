// Dragging a guest, which does the same as picking them up and putting them down.
import page
import extra/sortable/dragging
import ../rules/spots { Spot }
import ../state/game
import ../state/hand { Held }
import ./figure { Portrait }

live drag = dragging.drag<Held>(
  on.lift: hand.pick_up(value.guest, value.from),
  on.follow: {},
  on.drop: if spot_under_pointer() is some(spot) { hand.put_down(spot) } else { hand.let_go() },
  on.cancel: hand.let_go(),
)

pub live is_carrying = @drag.is_lifted

pub fn begin(held: Held, event: PointerEvent) { @drag.begin(held, event.handle) }

task end_with_the_night {
  restart on game.night

  @drag.stop()
}

fn spot_under_pointer() -> Spot? {
  picture = try page.rect("#scene")
  scale = F64(game.frame.width) / picture.width
  x = try ((@drag.pointer.x - picture.x) * scale).to_int()
  y = try ((@drag.pointer.y - picture.y) * scale).to_int()
  game.scene.spot_at(game.frame.left + x, game.frame.top + y)
}

pub view CarriedGuest() {
  if @drag.is_lifted and hand.held is some(held) {
    <div class="carried" style.left="{@drag.pointer.x}px" style.top="{@drag.pointer.y}px">
      <Portrait guest={held.guest}/>
    </div>
  }
}
