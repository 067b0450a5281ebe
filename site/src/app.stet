import widgets/dialog
import widgets/toasts
import widgets/tooltips
import ./state/game
import ./state/keys
import ./state/replay
import ./views/carried_guest { CarriedGuest }
import ./views/desk { Desk }
import ./views/finale { Onward }
import ./views/masthead { Masthead }
import ./views/notebook { Notebook }
import ./views/stage { Stage }
import ./views/unsaved { UnsavedWarning }

// No control rubs out a whole night's work unless the player has just said yes.
claim before game.clear() { dialog.confirm returned true }

view Page() {
  <main class="game dark venue-{game.night.venue.name}" on.keydown={keys.press_anywhere(event)}>
    <Masthead/>
    <Stage key={game.night}/>
    if replay.is_triumph { <Onward/> }
    <Desk/>
    <UnsavedWarning/>
    <Notebook key={game.night}/>
    <CarriedGuest/>
    <dialog.ConfirmDialog/>
    <toasts.ToastList/>
    <tooltips.Tooltips/>
  </main>
}
