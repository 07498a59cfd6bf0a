// The next goal, and a hint on how to reach it.
must not panic

import ../advice { advice_for }
import ../game

pub view Orders() {
  live orders = advice_for(game.journey)

  <div class="orders mood-{@orders.mood.name}">
    <p id="goal">{@orders.goal}</p>
    <p id="hint" role="status">{@orders.hint}</p>
  </div>
}
