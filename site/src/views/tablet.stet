// The stone on which a finished journey is carved.
must not panic

import ../game
import ../numerals { clock, roman }
import ../records
import ../replay
import ../rules/car { Car }
import ../rules/lines { Line, line_of }
import ../rules/tally { Tally, Wreath }
import ./laurel { Laurel }
import ./race { Finish }
import ./stone { Stone }

pub view Tablet() {
  live line = game.journey.line
  live figures = game.figures

  <Stone
    title_id="tablet-title"
    motto="S·P·Q·R"
    title={@line.name}
    needs_answer={true}
    on.close={game.show_menu()}
  >
    <dl class="carved">
      <div id="carved-time">
        <dt>"Tempus"</dt>
        <dd class="numeral">{roman(@figures.seconds())}</dd>
        <dd>{@figures.seconds().with_noun("second", "seconds")}</dd>
      </div>
      <div id="carved-broken">
        <dt>"Fracta"</dt>
        <dd class="numeral">{roman(@figures.broken)}</dd>
        <dd>"{@figures.broken.with_noun("jar", "jars")} broken"</dd>
      </div>
    </dl>
    <ol class="wagons" aria-label="Breakage by wagon">
      for car in game.journey.train.cars[1..].reversed() key car.number { <Charge car={car}/> }
    </ol>
    <p id="ledger">
      "{@figures.delivered} delivered + {@figures.broken} broken + {@figures.aboard} aboard"
      " = {@figures.loaded} loaded"
    </p>
    <ul class="wreaths">
      for wreath in Wreath.all {
        is_won = @figures.earns(wreath, @line)
        <li class.lost={not is_won}>
          <Laurel is_won={is_won}/>
          <b>{wreath.title}</b>
          <span class="sr-only">
            if is_won { "won" } else { "missed" }
          </span>
          <small>{terms_of(wreath, @figures, @line)}</small>
        </li>
      }
    </ul>
    <div class="comparisons">
      <RecordLine/>
      <Finish/>
    </div>
    view buttons() {
      <button on.click={replay.open()}>"Watch it again"</button>
      <button on.click={game.start(game.route)}>"Drive it again"</button>
      <button on.click={game.show_menu()}>"All lines"</button>
      if game.route.next() is some(next) {
        <button class="primary" on.click={game.start(next)}>
          "On to the {line_of(next).name}"
        </button>
      }
    }
  </Stone>
}

// What one wagon is charged with.
view Charge(car: Car) {
  <li class.hurt={car.casualties() > 0}>
    <b>{roman(car.number)}</b>
    <span>
      match car.kind {
        :wine => if car.jars.broken > 0 { "−{car.jars.broken}" } else { "whole" }
        :senators => if car.tumbles > 0 { "{car.tumbles} fell" } else { "seated" }
        :marble | :engine => "whole"
      }
    </span>
  </li>
}

fn terms_of(wreath: Wreath, figures: Tally, line: Line) -> Text {
  match wreath {
    :speed => "{clock(figures.seconds())}, of {clock(line.par_seconds)} allowed"
    :care => "{figures.broken} broken, of {line.par_broken} allowed"
    :dignity => {
      "{figures.tumbles.with_noun("senator", "senators")} toppled, {figures.snaps.with_noun("chain", "chains")} snapped"
    }
  }
}

view RecordLine() {
  best = records.best_on(game.route) else return

  <p id="record">
    if best == game.score {
      "Your best on this line."
    } else {
      "Your best: {best.wreaths.with_noun("wreath", "wreaths")}, {clock(best.seconds)}, {best.broken} broken."
    }
  </p>
}
