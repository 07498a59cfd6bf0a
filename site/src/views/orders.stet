// The next goal, a hint on how to reach it, and any news of a snapped chain.
must not panic

import ../advice { advice_for }
import ../game

pub view Orders() {
  live orders = advice_for(game.journey)

  <div class="orders mood-{@orders.mood.name}">
    <p id="goal">{@orders.goal}</p>
    <p id="hint" role="status">{@orders.hint}</p>
    if @orders.news is some(news) { <p id="news">{news}</p> }
  </div>
}
