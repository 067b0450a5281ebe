// Shows at which sides more of the hotel is hidden, when it's too wide for the screen.
import icons { Icon }
import page

pub view ScrollCues() {
  var picture: page.Rect? = none
  var opening: page.Rect? = none

  task follow_picture { await page.watch_rect("#scene", box => @picture = box) }
  task follow_opening { await page.watch_rect("#stage", box => @opening = box) }

  // A browser may stop scrolling a fraction of a pixel short of the end.
  if (@picture, @opening) is (some(whole), some(seen)) {
    if seen.x - whole.x >= 1.0 {
      <div class="cue left" aria-hidden="true"><Icon name={icons.chevron_left}/></div>
    }
    if whole.x + whole.width - (seen.x + seen.width) >= 1.0 {
      <div class="cue right" aria-hidden="true"><Icon name={icons.chevron_right}/></div>
    }
  }
}
