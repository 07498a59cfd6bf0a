// What moves on the canvas but has no part in the rules: steam, shards, words and swaying loads.
import random
import ../happenings { Happening }
import ../rules/journey { Journey }
import ../rules/levers { full }
import ../rules/units { Counter, counted, in_meters }
import ./engine { chimney_top }
import ./rolling_stock { point_on }

pub type Look = steam | shard | wine | spark

// `life` is how many seconds it lasts.
pub data Mote { look: Look, x: F64, y: F64, dx: F64, dy: F64, life: F64, age: F64 = 0.0 }

// Words that ride above a car. Each car has one at most, so jars that break together are added up.
pub data Caption { words: Text, color: Literal, jars_lost: Counter = 0, age: F64 = 0.0 }

// The jars that a wagon has just handed over. These are kept apart from the captions, so that a
// jar that breaks next can't take a count's place.
pub data FloatingCount { jars: Int, age: F64 = 0.0 }

pub const caption_life = 1.6

// How much is left to be seen of a caption or a count.
pub fn opacity_at(age: F64) -> F64 { min(3.0 * (1.0 - age / caption_life), 1.0) }

// A load rocks as if it were on a spring.
data Sway { angle: F64 = 0.0, rate: F64 = 0.0 }

pub type Effects {
  pub readonly motes: List<Mote> = [],
  pub readonly captions: Map<Int, Caption> = Map(),
  pub readonly counts: Map<Int, FloatingCount> = Map(),
  sways: Map<Int, Sway> = Map(),
  steam_due: F64 = 0.0,
  rng: random.Rng = random.new(753),
}

const protests: List<Text> = [
  "Eheu!", "O tempora!", "O mores!", "Et tu, driver?", "Vae mihi!", "Veto!",
]

pub fn Effects.new() -> Effects { Effects {} }

// The angle to which this car's load has swayed. Every load starts upright.
pub fn Effects.lean_of(self, car: Int) -> F64 { @sways.get(car)?.angle else 0.0 }

pub fn Effects.advance(edit self, before: Journey, journey: Journey, seconds: F64) {
  require before.train.cars.size == journey.train.cars.size

  for i, car in journey.train.cars {
    edit sway = @sways.get_or_insert(i, Sway {})
    sway.advance(in_meters(car.speed - before.train.cars[i].speed), seconds)
  }

  for edit mote in @motes { mote.advance(seconds) }
  @motes.retain(mote => mote.age < mote.life)
  for _, edit caption in @captions { caption.age += seconds }
  @captions.retain((_, caption) => caption.age < caption_life)
  for _, edit count in @counts { count.age += seconds }
  @counts.retain((_, count) => count.age < caption_life)
  @let_off_steam(journey, seconds)

  is_skidding =
    journey.pressure.brake > full / 2 and in_meters(journey.train.cars[0].speed).abs() > 2.0
  if is_skidding and seconds > 0.0 { @burst(journey, 0, (-1.0, -0.1), :spark, 2) }
}

// A load is left behind by a change in its wagon's speed, and then swings back.
fn Sway.advance(edit self, speed_change: F64, seconds: F64) {
  @rate -= speed_change * 3.2
  steps = (seconds / 0.01).ceil().to_int_clamped(1, 100)
  step = seconds / F64(steps)
  for _ in 0..steps {
    @rate -= (150.0 * @angle + 5.0 * @rate) * step
    @angle = (@angle + @rate * step).clamp(-0.6, 0.6)
  }
}

fn Mote.advance(edit self, seconds: F64) {
  @age += seconds
  @x += @dx * seconds
  @y += @dy * seconds
  match @look {
    :steam =>
      (@dx, @dy) = ((@dx + 1.0) * (-1.5 * seconds).exp() - 1.0, @dy * (-0.9 * seconds).exp())
    :shard | :wine | :spark => @dy += 16.0 * seconds
  }
}

fn Effects.let_off_steam(edit self, journey: Journey, seconds: F64) {
  fire = F64(journey.pressure.steam.abs()) / F64(full)
  @steam_due += seconds * (7.0 + 18.0 * fire)
  while @steam_due >= 1.0 {
    @steam_due -= 1.0
    car = journey.train.cars[0]
    (x, y) = point_on(journey.line.track, car, chimney_top.0, chimney_top.1)
    dx = in_meters(car.speed) * 0.6 + @rng.float() - 0.5
    dy = -1.5 - 5.0 * fire - @rng.float()
    @motes.push(Mote { look: :steam, x, y, dx, dy, life: 0.7 + 1.9 * fire + 0.5 * @rng.float() })
  }
}

pub fn Effects.show(edit self, journey: Journey, happening: Happening) {
  require 0 <= happening.car() < journey.train.cars.size

  coupling = (2.3, -1.1)
  match happening {
    :snatch(car, speed) | :bump(car, speed) => {
      @burst(journey, car, coupling, :spark, (speed * 3.0 - 2.0).to_int_clamped(0, 9))
    }
    :snap(car) => {
      @burst(journey, car, coupling, :spark, 24)
      @say(car, "Snap!", "#c2321f")
    }
    :rehook(car) => @say(car, "Hooked on", "#2d7a39")
    :breakage(car, jars) => {
      @burst(journey, car, (0.0, -3.0), :shard, 5)
      @burst(journey, car, (0.0, -3.0), :wine, 10)
      jars_lost = counted(@captions.get(car)?.jars_lost else 0, jars)
      @captions[car] = Caption { words: "−{jars_lost}", color: "#a3123f", jars_lost }
    }
    :tumble(car) => {
      @say(car, protests[journey.train.cars[car].tumbles % protests.size], "#6b2377")
    }
    :delivery(car, jars) | :fetch(car, jars) => @counts[car] = FloatingCount { jars }
    :chuff(_) => {}
  }
}

fn Effects.burst(edit self, journey: Journey, car: Int, from: (F64, F64), look: Look, count: Int) {
  require 0 <= car < journey.train.cars.size

  (x, y) = point_on(journey.line.track, journey.train.cars[car], from.0, from.1)
  for _ in 0..count {
    dx = in_meters(journey.train.cars[car].speed) * 0.8 + 8.0 * (@rng.float() - 0.5)
    dy = -2.0 - 5.0 * @rng.float()
    @motes.push(Mote { look, x, y, dx, dy, life: if look == :spark { 0.35 } else { 1.3 } })
  }
}

fn Effects.say(edit self, car: Int, words: Str, color: Literal) {
  @captions[car] = Caption { words, color }
}
