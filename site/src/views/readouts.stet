// The figures that a driver keeps an eye on.
must not panic

import ../numerals { clock }
import ../rules/tally { tally_of }
import ../rules/units { in_meters }
import ../shown

pub view Readouts() {
  live speed = in_meters(shown.journey.train.cars[0].speed.abs()) * 3.6
  live line = shown.journey.line
  live figures = tally_of(shown.journey)

  <dl class="readouts">
    <div id="speed">
      <dt>"Speed"</dt>
      <dd>{@speed.to_fixed(0)} <small>" km/h"</small></dd>
    </div>
    <div id="time" class.over={not @figures.earns(:speed, @line)}>
      <dt>"Time"</dt>
      <dd>{clock(@figures.seconds())} <small>" / {clock(@line.par_seconds)}"</small></dd>
    </div>
    <div id="broken" class.over={not @figures.earns(:care, @line)}>
      <dt>"Broken"</dt>
      <dd>{@figures.broken} <small>" / {@line.par_broken}"</small></dd>
    </div>
    <div id="upsets" class.over={not @figures.earns(:dignity, @line)}>
      <dt>"Upsets"</dt>
      <dd>{@figures.tumbles + @figures.snaps} <small>" / 0"</small></dd>
    </div>
  </dl>
}
