// The figures that a driver keeps an eye on.
must not panic

import ../game
import ../numerals { clock }
import ../rules/units { in_meters }

pub view Readouts() {
  live speed = in_meters(game.journey.train.cars[0].speed.abs()) * 3.6
  live line = game.journey.line

  <dl class="readouts">
    <div id="speed">
      <dt>"Speed"</dt>
      <dd>{@speed.to_fixed(0)} <small>" km/h"</small></dd>
    </div>
    <div id="time" class.over={not game.figures.earns(:speed, @line)}>
      <dt>"Time"</dt>
      <dd>{clock(game.figures.seconds())} <small>" / {clock(@line.par_seconds)}"</small></dd>
    </div>
    <div id="broken" class.over={not game.figures.earns(:care, @line)}>
      <dt>"Broken"</dt>
      <dd>{game.figures.broken} <small>" / {@line.par_broken}"</small></dd>
    </div>
    <div id="upsets" class.over={not game.figures.earns(:dignity, @line)}>
      <dt>"Upsets"</dt>
      <dd>{game.figures.tumbles + game.figures.snaps} <small>" / 0"</small></dd>
    </div>
  </dl>
}
