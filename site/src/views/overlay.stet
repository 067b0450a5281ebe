import ../scene/layout { Area }
import ../state/game

// Lays ordinary HTML over an area of the drawing.
pub view Overlay(area: Area, children: view()) {
  <div
    style.--left={area.left - game.frame.left}
    style.--top={area.top - game.frame.top}
    style.--width={area.width}
    style.--height={area.height}
  >
    children()
  </div>
}
