// The warning that this tab has work which isn't saved. It can't be dismissed.
import ../state/stored

pub view UnsavedWarning() {
  if stored.has_unsaved_work {
    <p class="unsaved" role="alert">
      <b>"Unsaved: "</b>
      "your changes couldn't be saved."
      <span class="wide-only">" Reloading or closing this tab would lose them."</span>
    </p>
  }
}
