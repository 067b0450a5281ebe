import widgets/tooltips
import ./state/game
import ./state/keys
import ./views/carrying { CarriedGuest }
import ./views/desk { Desk }
import ./views/notebook { Notebook }
import ./views/stage { Stage }

view Page() {
  <main class="game dark venue-{game.night.venue.name}" on.keydown={keys.press_anywhere(event)}>
    <header class="masthead"><h1>"Roll Call in Bathrobes"</h1></header>
    <Stage/>
    <Desk/>
    <Notebook/>
    <CarriedGuest/>
    <tooltips.Tooltips/>
  </main>
}
