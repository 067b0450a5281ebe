// Drops a press that was begun before the player could see what it lands on. A busy page gets its
// presses late, so this goes by when each was made, and not by when it arrives. `travel` starts the
// wait for a new night, and `porter` the wait for a hint.
import browser
import page

// By the clock that stamps events. In a page test, that isn't the page's own.
fn now() -> F64 { Event("now").time_stamp }

// When the latest pointer went down, until its click comes.
var pointer_down_at: F64? = none

var night_drawn_at = 0.0

pub action wait_for_night() {
  restart if running

  await next_draw()
  @night_drawn_at = now()
}

// Where "Ask the porter" was, the id of what will hold his hint's buttons, and when the hint
// appeared, which is none until it has.
data Asking { button: page.Rect, replies_id: Text, answered_at: F64? }
var asking: Asking? = none

pub action wait_for_hint(button: page.Rect, replies_id: Text) {
  restart if running

  @asking = Asking { button, replies_id, answered_at: none }

  // A frame is painted after its own code has run.
  if Window.is_visible() { _ = await Window.next_frame() }
  await sleep(0s)
  @asking = Asking { button, replies_id, answered_at: now() }
}

// A hint can scroll the page, so a second press on that button may land on anything.
fn jumps_the_hint(event: browser.PointerEvent, begun_at: F64) -> Bool {
  Asking { button, replies_id, answered_at } = @asking else return false
  if answered_at is some(moment) and begun_at >= moment { return false }
  button.overlaps(page.Rect { x: event.client_x, y: event.client_y, width: 1.0, height: 1.0 })
    or event.target_element?.closest("#{replies_id}") is not none
}

fn drop_if_early(event: browser.PointerEvent, begun_at: F64) {
  if begun_at < @night_drawn_at or jumps_the_hint(event, begun_at) {
    event.stop_propagation()
    event.prevent_default()
  }
}

task screen_presses {
  window.on_pointerdown(event => {
    @pointer_down_at = event.time_stamp
    drop_if_early(event, event.time_stamp)
  }, capture: true)

  window.on_click(event => {
    // A key's click has no detail.
    down_at = @pointer_down_at.take()
    drop_if_early(
      event,
      if event.detail > 0 and down_at is some(moment) { moment } else { event.time_stamp },
    )
  }, capture: true)
}
