// What the driver is told of the ghost.
must not panic

import ../ghost

pub view Race() {
  rival = ghost.seen?.rival else return

  <div class="race">
    <p id="whose">"Ghost: {rival.driver.label}"</p>
  </div>
}
