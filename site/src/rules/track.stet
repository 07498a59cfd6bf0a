// The shape of a line, in meters. It's level at each knot, and curves smoothly from one to the
// next.
import ./units { Place, WholeMeters, in_meters, meter }

pub data Knot { x: WholeMeters, height: F64 }

// The knots run from left to right. The buffer stops are at 0 and at the last one.
pub data Track { knots: List<Knot> }
  where knots.size >= 2 and every i in 1..knots.size { knots[i - 1].x < knots[i].x }

pub fn Track.of(points: [(WholeMeters, F64)]) -> Track {
  require points.size >= 2 and every i in 1..points.size { points[i - 1].0 < points[i].0 }

  Track { knots: points.map(((x, height)) => Knot { x, height }) }
}

pub fn Track.length(self) -> WholeMeters { @knots[@knots.size - 1].x }

// The knots on either side of x, and how far it is from one to the other, from 0 to 1. Beyond its
// ends, the line is level.
fn Track.span_at(self, x: F64) -> (Knot, Knot, F64) {
  next = @knots.partition_point(knot => F64(knot.x) <= x).clamp(1, @knots.size - 1)
  (from, to) = (@knots[next - 1], @knots[next])
  (from, to, ((x - F64(from.x)) / F64(to.x - from.x)).clamp(0.0, 1.0))
}

pub fn Track.height(self, x: F64) -> F64 {
  (from, to, part) = @span_at(x)
  from.height + (to.height - from.height) * part * part * (3.0 - 2.0 * part)
}

pub fn Track.slope(self, x: F64) -> F64 {
  (from, to, part) = @span_at(x)
  (to.height - from.height) * 6.0 * part * (1.0 - part) / F64(to.x - from.x)
}

const gravity = 9_810

pub type Downhill = Int where -gravity <= it <= gravity

// How gravity speeds a wagon along the line, in the rules' units.
pub fn Track.downhill(self, at: Int) -> Downhill {
  (-@slope(in_meters(at)) * F64(gravity)).round().to_int_clamped(-gravity, gravity)
}

pub fn Track.end(self) -> Place {
  claim result == @knots[@knots.size - 1].x * meter

  @length() * meter
}
