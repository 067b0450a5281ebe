// The register as the browser's storage has it, and what's done about a damaged one. The work in
// it is read and changed through `saving`.
import json
import storage
import widgets/toasts
import ./register { Register }
import ./rescue

const slot_key = "roll-call"

// A tab hears of no other's saves while it's setting a puzzle, so whatever it wrote straight
// afterward could undo their work. This comes before the first is set, which a task wouldn't.
var has_unreported_mending = save_what_was_rescued()

// This counts the times that another tab has saved.
pub var outside_changes = 0

live slot = storage.slot(
  slot_key,
  Register {},
  from_text: rescue.read,
  shows_notice: false,
  on.outside_change: @outside_changes += 1,
)

pub live value = @slot.value

// A save that works includes the changes of any that failed before it.
pub live has_unsaved_work = @slot.has_failed

live is_damaged = @value.damaged_text is not none

// Makes a change to the newest register that's stored, even if this tab hadn't heard of that one.
pub fn change(make_change: pure fn(edit Register)) { @slot.change(make_change) }

// A slot writes only when its value changes, so a player who changed nothing would be told of the
// damage again on their next visit. Returns whether there was damage, and it has been written over.
fn save_what_was_rescued() -> Bool {
  text = Storage.get(:local, slot_key) else return false
  rescued = rescue.read(text) else return false
  if rescued.damaged_text is none { return false }
  is_saved = Storage.set_if_unchanged(:local, slot_key, text, json.encode(rescued))

  // This comes second, since that may have made room for the copy.
  set_aside(text)
  is_saved
}

fn set_aside(text: Str) { _ = Storage.set(:local, "{slot_key}.unread", text) }

// If the storage is full, this tries again once a save has worked.
task keep_damaged_text {
  restart on @value.damaged_text, @has_unsaved_work

  if @value.damaged_text is some(text) { set_aside(text) }
}

// The slot never sees damage that was mended on arrival.
task report_damage {
  restart on @is_damaged

  if @is_damaged or @has_unreported_mending {
    @has_unreported_mending = false
    toasts.show("Some of your saved work couldn't be read.", kind: :warning, duration: 0s)
  }
}
