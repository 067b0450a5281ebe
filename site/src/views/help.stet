// The rules and the controls, in words.
import widgets/dialog
import widgets/shortcuts
import ../rules/search { Roll }
import ../state/keys
import ./diagram { MergeDiagram }

const example: Roll = [:ada, :basil, :cleo, :dev, :edith, :felix]

pub view FireNotice() {
  <section class="fire-notice">
    <h3>"In case of fire"</h3>
    <ol>
      <li>
        "Leave your corridor "
        <b>"nearest room to the stairs first."</b>
        " A vacant room leaves no gap."
      </li>
      <li>
        "Where two queues meet, "
        <b>"take turns."</b>
        " The green sign points at the side that starts."
      </li>
      <li>"When one queue runs out, " <b>"the other continues."</b> " No overtaking."</li>
    </ol>
  </section>
}

pub view Help(on.close) {
  <dialog.Dialog class="paper light" aria-label="How to play" on.close={on.close()}>
    <h2 tabindex="-1" autofocus>"How to play"</h2>
    <p>
      "Work out who slept where, and which rooms were vacant. Exactly one plan fits the clerk's list "
      "and what the guests remember, and nobody lies."
    </p>
    <MergeDiagram below={example} first={:left} left_size={2}/>
    <ul>
      <li><b>"Place a guest"</b> " by choosing them and then a door, or by dragging."</li>
      <li>
        <b>"Mark a vacancy"</b>
        " by choosing a door with nobody in hand. That also crosses out a place in a queue."
      </li>
      <li>
        <b>"Work backward."</b>
        " Each landing has a scratch queue, and you can guess at the smudges in the street. "
        "Choose a stairway to deal the queue below it back up."
      </li>
      <li>
        <b>"Make notes"</b>
        " with the Notes button, or N. Choosing a spot then goes from “maybe” to “not” to no note, "
        "for the guest in hand or else for nobody. Typing and dragging do the same, and Delete clears "
        "a spot's notes."
      </li>
      <li>
        <b>"A note"</b>
        " is round for “maybe” and struck through for “not”, and a dash is nobody. Choose a count "
        "such as +3 to read them all. A mark hides its spot's notes, and those on its guest in the "
        "other rooms or the rest of that queue, until it goes. The porter checks each “not”."
      </li>
      <li>
        <b>"Sound the alarm"</b>
        " once everyone has a room, and watch your plan come downstairs. Only the rooms are judged."
      </li>
      <li>
        <b>"A corridor"</b>
        " is one unbroken row of doors. Rooms with stairs or a wall between them aren't next door."
      </li>
      <li>
        <b>"By keyboard,"</b>
        " move between spots with the arrows. Type a guest's initial, X for nobody, or Delete."
      </li>
    </ul>
    <shortcuts.Sheet class="keys" commands={keys.commands}/>
    <footer class="row"><button class="primary" on.click={on.close()}>"Got it"</button></footer>
  </dialog.Dialog>
}
