// What passes between two neighbors in the train. Their gap is measured from buffer to buffer, so
// it's negative while the buffers are squeezed, and over `chain_length` while the chain is
// strained.
import ./car { top_speed }
import ./units { centimeter, longest_line, meter }

pub const chain_length = 75 * centimeter

// The buffers can be squeezed this far, and no farther.
pub const buffer_travel = 30 * centimeter

// A chain snaps under a greater pull than this.
pub const chain_strength = 110_000

// These are newtons for each meter of strain, and for each meter a second at which it grows.
pub const stiffness = 300_000
pub const damping = 14_000

pub type Grip = touching | slack | taut | parted

pub type Gap = Int where -longest_line <= it <= longest_line
pub type PartingSpeed = Int where -2 * top_speed <= it <= 2 * top_speed

pub data Coupling { gap: Gap, parting_speed: PartingSpeed, is_chained: Bool }

pub fn Coupling.grip(self) -> Grip {
  claim (result == :touching) == (@gap < 0)
  claim (result == :taut) == (@is_chained and @gap > chain_length)
  claim (result == :parted) == (not @is_chained and @gap >= 0)

  if @gap < 0 { return :touching }
  if not @is_chained { return :parted }
  if @gap > chain_length { :taut } else { :slack }
}

// The force that draws the two neighbors together. It's negative when they push each other apart.
pub fn Coupling.tension(self) -> Int {
  // A chain pulls only when taut, and wagons push only when touching.
  claim if result > 0 { @is_chained and @gap > chain_length }
  claim if result < 0 { @gap < 0 }

  // They do pull and push, unless the strain is already easing.
  claim if @is_chained and @gap >= chain_length + centimeter and @parting_speed >= 0 { result > 0 }
  claim if @gap <= -centimeter and @parting_speed <= 0 { result < 0 }

  match @grip() {
    :taut => max(spring(@gap - chain_length, @parting_speed), 0)
    :touching => min(spring(@gap, @parting_speed), 0)
    :slack | :parted => 0
  }
}

fn spring(strain: Gap, rate: PartingSpeed) -> Int { (strain * stiffness + rate * damping) / meter }

// Whether the neighbors are chained a moment later. The crew hook on a new chain as soon as two
// parted wagons touch.
pub fn Coupling.stays_chained(self) -> Bool {
  claim if @is_chained { result == (@tension() <= chain_strength) } else { result == (@gap < 0) }

  if @is_chained { @tension() <= chain_strength } else { @grip() == :touching }
}
