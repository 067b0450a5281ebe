// The guest who's being dragged, under the pointer.
import ../state/carrying
import ../state/hand
import ./figure { Portrait }

pub view CarriedGuest() {
  if carrying.is_carrying and hand.held is some(held) {
    <div class="carried" style.left="{carrying.pointer.x}px" style.top="{carrying.pointer.y}px">
      <Portrait guest={held.guest}/>
    </div>
  }
}
