// The picture of the hotel.
import ../state/game
import ./board { Board }
import ./building { Building }
import ./carrying
import ./scenery { Scenery }

pub view Stage() {
  frame = game.frame

  <section
    class="stage"
    id="stage"
    aria-label="The hotel"
    on.touchmove={if carrying.is_carrying { event.prevent_default() }}
  >
    <div class="scene" id="scene" style.--across={frame.width} style.--down={frame.height}>
      <svg
        class="layer"
        viewBox="{frame.left} {frame.top} {frame.width} {frame.height}"
        aria-hidden="true"
      >
        <Scenery frame={frame}/>
        <Building/>
      </svg>
      <Board/>
    </div>
  </section>
}
