// The picture of the hotel.
import page
import ../state/carrying
import ../state/game
import ../state/replay
import ./board { Board }
import ./building { Building }
import ./finale { Fireworks }
import ./procession { Procession }
import ./scenery { Scenery }
import ./scroll_cues { ScrollCues }

pub view Stage() {
  // If the picture has to scroll, start in the middle, where the guests are.
  task center_picture {
    await next_draw()
    (some(picture), some(opening)) = (page.rect("#scene"), page.rect("#stage")) else return
    Window.scroll("stage", ((picture.width - opening.width) / 2.0).to_int() else 0, 0)
  }

  frame = game.frame

  <section
    class="stage"
    id="stage"
    aria-label="The hotel"
    on.touchmove={if carrying.is_carrying { event.prevent_default() }}
  >
    <div class="scene" id="scene" style.--across={frame.width} style.--down={frame.height}>
      <Layer>
        <Scenery frame={frame} is_alarmed={replay.is_playing}/>
        if replay.is_triumph { <Fireworks frame={frame}/> }
        <Building/>
      </Layer>
      if replay.showing is some(shown) {
        <Layer>
          <Procession shown={shown}/>
        </Layer>
      } else {
        <Board/>
      }
    </div>
  </section>
  <ScrollCues/>
}

view Layer(children: view()) {
  frame = game.frame

  <svg
    class="layer"
    viewBox="{frame.left} {frame.top} {frame.width} {frame.height}"
    aria-hidden="true"
  >
    children()
  </svg>
}
