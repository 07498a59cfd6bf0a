// The train in outline, with its gaps drawn much wider than they are, so that the slack can be
// watched as it runs from end to end.
must not panic

import ../errand { wanted_stop }
import ../numerals { roman }
import ../rules/car { Car }
import ../rules/coupling { Coupling, chain_length }
import ../rules/train { Train }
import ../shown

const car_width = 44.0
const buffers_width = 6.0
const slack_width = 26.0

pub view SlackGauge() {
  live train = shown.journey.train
  live width = F64(@train.cars.size) * (car_width + buffers_width + slack_width * 1.2)
  live wanted = wanted_stop(shown.journey)?.station.wagon

  <div class="gauge">
    <svg viewBox="0 0 {@width} 46" role="img" aria-label="The slack in each chain">
      for i, berth in berths(@train, @width) key i {
        <g transform="translate({berth.left.round_to(1)} 0)">
          if i > 0 { <Link coupling={berth.ahead}/> }
          <Outline key={shown.cuts} car={berth.car} is_wanted={@wanted == i}/>
        </g>
      }
    </svg>
    <ul class="key wide-only" aria-label="Key">
      <li class="taut">"Taut"</li>
      <li class="slack">"Slack"</li>
      <li class="touching">"Touching"</li>
    </ul>
  </div>
}

fn gap_width(coupling: Coupling) -> F64 {
  buffers_width + slack_width * (F64(coupling.gap) / F64(chain_length)).clamp(0.0, 1.2)
}

// A car, the coupling ahead of it, and where its outline begins.
data Berth { car: Car, ahead: Coupling, left: F64 }

// The train's cars, if it's centered in this width.
fn berths(train: Train, width: F64) -> List<Berth> {
  var offsets = List<F64>(), behind = 0.0
  for i in 0..train.cars.size {
    behind += car_width + (if i > 0 { gap_width(train.coupling(i)) } else { 0.0 })
    offsets.push(behind)
  }

  front = (width + behind) / 2.0
  List.filled_by(offsets.size, i => {
    Berth { car: train.cars[i], ahead: train.coupling(i), left: front - offsets[i] }
  })
}

view Link(coupling: Coupling) {
  live gap = gap_width(coupling).round_to(1)
  live sag = (max(1.0 - (@gap - buffers_width) / slack_width, 0.0).sqrt() * 34.0).round_to(1)

  <g
    class="link {coupling.grip().name}"
    data-grip={coupling.grip().name}
    transform="translate({car_width} 20)"
  >
    match coupling.grip() {
      :touching => <rect y="-17" width={@gap} height="40"/>
      :parted => <path d="M0 0 l4 16 M{@gap} 0 l-4 16"/>
      :slack | :taut => <path d="M0 0 Q{@gap / 2.0} {@sag} {@gap} 0"/>
    }
  </g>
}

view Outline(car: Car, is_wanted: Bool) {
  // What was lost before the latest cut isn't flashed.
  var lost_before = car.casualties()

  <g class="car" class.wanted={is_wanted}>
    // A new key plays the flash again.
    <rect
      key={car.casualties()}
      class.hurt={car.casualties() != @lost_before}
      y="3"
      width={car_width}
      height="40"
      rx="5"
    />
    if car.kind == :engine {
      <path
        class="engine"
        d="M6 29 V12 l7 -4 l7 4 v7 h9 v-9 h6 v9 h3 v10 z M8 34 a5 5 0 1 0 0 -0.1 M25 34 a5 5 0 1 0 0 -0.1"
      />
    } else {
      <text class="number" x={car_width / 2.0} y="21">{roman(car.number)}</text>
      <text class="load" x={car_width / 2.0} y="36">{load_of(car)}</text>
    }
  </g>
}

fn load_of(car: Car) -> Text {
  if car.is_unloaded { return "empty" }
  if car.kind == :wine { car.jars.aboard.with_noun("jar", "jars") } else { car.kind.label }
}
