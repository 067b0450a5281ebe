// The replay of the player's plan.
import ../rules/hotel { Drill }
import ../rules/verdict { Verdict }
import ../scene/film { Film }
import ./game
import ./hand
import ./saving

pub data Showing { drill: Drill, film: Film, outcome: Verdict }

pub var showing: Showing? = none
pub var time = 0
var is_paused = false

pub live is_over = @showing is some(shown) and @time >= shown.film.length
pub live is_playing = @showing is not none and not @is_paused and not @is_over

// The verdict is kept back until everyone is outside.
pub live outcome: Verdict? = if @is_over { @showing?.outcome } else { none }
pub live is_triumph = @outcome?.is_solved == true

pub fn start() {
  ruling = verdict.judge(game.puzzle, game.plan) else return
  hand.let_go()
  drill = game.clues.hotel.drill(game.plan)
  @showing = Showing { drill, film: Film(game.clues.hotel, game.scene, drill), outcome: ruling }

  @time = 0
  @is_paused = false
  if Window.matches_media("(prefers-reduced-motion: reduce)") { skip() }
}

pub fn close() { @showing = none }

pub fn wind_to(moment: Int) {
  @time = moment.clamp(0, @showing?.film.length else 0)
  @is_paused = true
}

pub fn skip() { wind_to(Int.max_value()) }

pub fn play_or_pause() {
  @is_paused = @is_playing
  if @is_over { @time = 0 }
}

// Whether the guest who came out in this place is the listed one. It's none until they're out, and
// for a smudge.
pub fn matches_list(place: Int) -> Bool? {
  shown = try @showing
  street = game.clues.hotel.street()
  if not shown.film.has_filled(street, place, @time) or game.clues.roll[place] is none {
    return none
  }

  not shown.outcome.wrong_places.has(place)
}

task record_success {
  run while @is_triumph

  saving.save_stamp(game.night)
}

task roll_film {
  run while @is_playing

  var last_frame = await Window.next_frame()
  loop {
    now = await Window.next_frame()

    // A hidden tab gets no frames, and shouldn't miss the drill.
    @time += (now - last_frame).round().to_int_clamped(0, 250)
    last_frame = now
  }
}
