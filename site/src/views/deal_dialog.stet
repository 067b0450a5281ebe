// Each flight of stairs is a button, which offers to deal the queue below it back to its two sides.
// The page's words for that are "Send the queue back up".
import icons { Icon }
import widgets/dialog
import ../rules/dealing
import ../rules/wings { Side }
import ../state/game
import ../state/hand
import ./diagram { MergeDiagram }
import ./overlay { Overlay }

pub view StairsButton(landing: Int) {
  var is_open = false

  title = "Send the {game.clues.hotel.landing_name(landing)} queue back up"

  <Overlay area={game.scene.stairheads[landing]}>
    <button
      class="plain stairs"
      aria-label={title}
      data-tip={title}
      on.click={
        hand.let_go()
        @is_open = true
      }
    >
      <Icon name={icons.split}/>
    </button>
  </Overlay>
  if @is_open {
    <dialog.Dialog
      class="paper light"
      aria-label="Send a queue back up"
      on.close={@is_open = false}
    >
      <h2>{title}</h2>
      <DealForm landing={landing} on.close={@is_open = false}/>
    </dialog.Dialog>
  }
}

view DealForm(landing: Int, on.close) {
  var choice: Int? = none
  live below = dealing.queue_below(game.clues, game.sheet, landing)
  live sizes = dealing.left_sizes(game.clues, landing, @below.size)
  live left_size = @sizes.first_where(size => size == @choice) else @sizes[@sizes.size / 2]

  fn pencil_in() {
    (clues, size) = (game.clues, @left_size)
    game.change_marks(sheet => dealing.deal(clues, edit sheet, landing, size))
    on.close()
  }

  <p>"How many came from each side? That depends on where the vacancies were."</p>
  <div class="splits" role="group" aria-label="How many came from each side">
    for size in @sizes {
      <button
        class.primary={size == @left_size}
        aria-pressed={size == @left_size}
        on.click={@choice = size}
      >
        "{size} left, {@below.size - size} right"
      </button>
    }
  </div>
  <MergeDiagram
    below={@below}
    first={game.clues.hotel.landings[landing].first}
    left_size={@left_size}
  />
  <p class="muted">
    if landing != game.clues.hotel.street() and @below.has(none) {
      "A blank place counts as someone unknown. If this queue was shorter, cross out its last places first. "
    }
    "Guests already in a corridor stay put if its queue can fit around them all, and the rest take the nearest rooms that keep the order. "
    "If it can't fit, they all take the nearest rooms. Your vacancies are kept, unless that leaves too few. "
    "Anyone who can't be in the queue leaves."
  </p>
  <footer class="row">
    <button class="end" on.click={on.close()}>"Cancel"</button>
    <button class="primary" on.click={pencil_in()}>"Pencil it in"</button>
  </footer>
}
