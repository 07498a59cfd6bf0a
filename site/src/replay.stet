// Watching the journey again, from the pause or the tablet. Nothing here changes the game.
import ./game
import ./rules/logbook { Playback }
import ./rules/mishaps { Mishap }
import ./rules/units { ticks_a_second }
import ./shown
import ./ticker { Ticker }

pub table Pace | label: Str | name_in_full: Str | factor: F64 {
  slow         | "¼×"       | "Quarter speed"   | 0.25
  normal       | "1×"       | "Normal speed"    | 1.0
  fast         | "4×"       | "Four times"      | 4.0
}

// A mishap is shown from this long before it, and the camera stays for as long after.
const lead_in = 2 * ticks_a_second

pub var playback: Playback? = none
pub var is_playing = false
pub var pace = Pace.normal
pub var picked: Mishap? = none

// While the slider is held, the replay mustn't run on from under it. A press that opens the
// browser's menu is never heard to lift, so playing lets go too.
var is_held = false

// It isn't the game's, since watching mustn't move that clock by even part of a tick.
var ticker = Ticker()

pub live is_on = @playback is not none
pub live is_offered = game.phase == :carved or (game.phase == :driving and game.is_paused)

// The tick that it has got to.
pub live moment: Int = @playback?.journey.ticks else 0
pub live is_at_end = @moment == game.log.tape.length

// The wagon that the camera has to keep in view, while the mishap that was picked plays out.
pub live followed: Size? = {
  mishap = try @picked
  is_playing_out = mishap.first().tick - lead_in <= @moment <= mishap.last().tick + lead_in
  if is_playing_out { mishap.first().wagon } else { none }
}

tested claim if @is_on { @is_offered }

pub fn open() {
  if not @is_offered { return }
  @playback = Playback(game.log)
  (@is_playing, @is_held, @pace) = (true, false, :normal)
  slide_to(0)
}

pub fn close() {
  (@playback, @picked) = (none, none)
  shown.cut_to_moment()
}

// Playing from the end starts again.
pub fn stop_or_play() {
  (@is_playing, @is_held) = (not @is_playing, false)
  if @is_playing and @is_at_end { slide_to(0) }
}

pub fn set_pace(chosen: Pace) { @pace = chosen }

pub fn hold(is_down: Bool) { @is_held = is_down }

pub fn pick(mishap: Mishap) {
  (@picked, @is_playing, @is_held) = (mishap, true, false)
  slide_to(mishap.first().tick - lead_in)
}

pub fn slide_to(tick: Int) {
  @ticker = Ticker()
  shown.cut_to_moment()
  go_to(tick)
}

// Lets a frame's time pass, and returns how many of the journey's ticks that came to.
pub fn advance(ms: F64) -> Int {
  if not @is_playing or @is_held { return 0 }

  ticks = @ticker.advance(ms * @pace.factor)
  go_to(@moment + ticks)
  ticks
}

fn go_to(tick: Int) {
  if edit @playback is some(playback) { playback.go_to(tick) }
  if @is_at_end { @is_playing = false }
}
