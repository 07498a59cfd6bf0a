// The journey that's under way, and the passing of time in it.
import ./controls { Holder, Lever }
import ./ghost as ghosts
import ./records
import ./rules/best { Best }
import ./rules/computer_driver
import ./rules/lines { Route, line_of }
import ./rules/logbook { Logbook }
import ./rules/rival { Rival }
import ./rules/tally { tally_of }
import ./shown
import ./ticker { Ticker }

pub type Phase =
  // The menu is up, with the computer's driver at work behind it.
  | choosing
  // The clock waits for the player to touch a lever.
  | ready
  | driving
  // The porters have a moment to cheer before the tablet is carved.
  | arrived
  | carved

pub var phase = Phase.choosing
pub var route = Route.appia
pub var log = under_way(:appia)
pub var is_paused = false

// It keeps up even while it's hidden. The menu has none.
pub var ghost: Rival? = none

pub live journey = @log.journey
pub live mishaps = @log.mishaps
pub live is_at_the_levers = @phase is (:ready | :driving) and not @is_paused
pub live figures = tally_of(@journey)
pub live score = Best.of(@figures, @journey.line)

// A record is entered for the line that was driven, and only for a journey that was finished.
tested claim @journey.line.name == line_of(@route).name
tested claim if @phase is (:arrived | :carved) { @journey.is_over() }
tested claim if @phase == :ready { @journey.ticks == 0 }

var ticker = Ticker()

pub fn start(chosen: Route) {
  (@route, @phase, @ghost) = (chosen, :ready, ghosts.choose(chosen))
  begin(Logbook(line_of(chosen)))
}

pub fn show_menu() {
  (@phase, @ghost) = (:choosing, none)
  begin(under_way(@route))
}

fn begin(take fresh: Logbook) {
  @log = fresh
  @is_paused = false
  controls.let_go_of_all()
  shown.cut_to_journey()
}

// A journey that has got as far as its first hill, which is more to look at than its start.
fn under_way(toured: Route) -> Logbook { computer_driver.log_of(line_of(toured), 16_000) }

pub fn pull(holder: Holder, lever: Lever) {
  if not @is_at_the_levers { return }
  @phase = :driving
  controls.hold(holder, lever)
}

pub fn pause() {
  if not @is_at_the_levers { return }
  @is_paused = true
  controls.let_go_of_all()
}

pub fn resume() { @is_paused = false }

// Lets a frame's time pass, and returns how many ticks that came to.
pub fn advance(ms: F64) -> Int {
  if @is_paused { return 0 }

  ticks = @ticker.advance(ms)
  match @phase {
    :choosing => {
      levers = computer_driver.levers_for(@journey)
      for _ in 0..ticks { @log.tick(levers) }
    }
    :driving => {
      for _ in 0..ticks { @log.tick(controls.levers) }
      if edit @ghost is some(ghost) { ghost.playback.go_to(@journey.ticks) }
      if @journey.is_over() { arrive() }
    }
    :ready | :arrived | :carved => {}
  }

  ticks
}

fn arrive() {
  @phase = :arrived
  records.enter(@route, @score, if @log.is_cut_short() { none } else { @log.tape })
  controls.let_go_of_all()
}

task tour_the_lines {
  run while @phase == :choosing and @journey.is_over()

  await sleep(2s)
  @route = @route.next() else :appia
  show_menu()
}

task carve_tablet {
  run while @phase == :arrived

  await sleep(1_500ms)
  @phase = :carved
}

// The train waits for a player who has gone to another window, where no key would be heard.
task notice_absence {
  loop {
    await Window.wait_for(["blur"])
    if @phase == :driving { pause() }
  }
}
