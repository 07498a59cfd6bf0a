// What the driver is told of the ghost.
must not panic

import ../game
import ../ghost
import ../splits { Lead, fresh_splits }

pub view Race() {
  rival = ghost.seen else return

  <div class="race">
    <p id="whose">"Ghost: {rival.driver.label}"</p>
    <div class="splits" role="status">
      for split in fresh_splits(game.journey, rival.finish()) {
        <p
          class="split"
          class.ahead={split.lead is :ahead(_)}
          class.behind={split.lead is :behind(_)}
        >
          "{split.station}: " <b>{split.lead.words()}</b>
        </p>
      }
    </div>
  </div>
}

// For the tablet. That cuts the last split short, so it's repeated here if it says something else.
pub view Finish() {
  rival = ghost.seen else return
  lead = Lead.of(game.journey.ticks, rival.finish().ticks)

  <span id="finish">"Against the ghost: {lead.words()}."</span>
  for split in fresh_splits(game.journey, rival.finish()) {
    if split.lead != lead {
      <span class="last-split">"{split.station}: {split.lead.words()}."</span>
    }
  }
}
