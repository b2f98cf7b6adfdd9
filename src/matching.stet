// Which requested point a measurement is for.
import json { Json }
import sql { Row }
import ./drift { MeasuredLoads }
import ./lines { Angle, Degrees, MeasuredAngle, MeasuredSpeed, MetersPerSecond, Speed }
import ./measurement { max_value }

pub type SpeedTolerance = Speed where it > 0
pub type AngleTolerance = Angle where it > 0

// How far a measurement may be from its point, to either side.
pub data Tolerance { speed: SpeedTolerance, angle: AngleTolerance }
pub Tolerance is Json

pub Tolerance is Row {
  speed as "speed_tolerance"
  angle as "angle_tolerance"
}

// The matching is proved for all that could be measured, which is far more than can be ordered.
type AnySpeed = MetersPerSecond where -max_value <= it <= max_value
type AnyAngle = Degrees where -max_value <= it <= max_value

// The speed and the angle of a point that was ordered.
pub data Setpoint { speed: AnySpeed, angle: AnyAngle }
pub Setpoint is Row

// Only the test for a hit uses every digit, so rounding can't bring a reading within tolerance.
pub data Measured { speed: MeasuredSpeed, angle: MeasuredAngle }

data Rounded { speed: AnySpeed, angle: AnyAngle }

fn Measured.rounded(self) -> Rounded {
  claim result.speed == @speed.rounded and result.angle == @angle.rounded

  Rounded { speed: @speed.rounded, angle: @angle.rounded }
}

// A reading that's within this many tolerances of a point was aimed at it. One that's further from
// every point, such as a reading with the wind off, wasn't requested.
const miss_width = 5

pub type Fit = within_tolerance | out_of_tolerance
pub Fit is Json
pub Fit is Row

// `at` is a position in the list of points.
pub data Match { at: Size, fit: Fit }

spec fn Tolerance.allows(self, wanted: Setpoint, measured: Measured) -> Bool {
  wanted.speed - @speed <= measured.speed.floor
    and measured.speed.ceiling <= wanted.speed + @speed
    and wanted.angle - @angle <= measured.angle.floor
    and measured.angle.ceiling <= wanted.angle + @angle
}

// Whether a reading is close enough to a point to have been aimed at it.
spec fn Tolerance.is_aimed_at(self, wanted: Setpoint, measured: Measured) -> Bool {
  wanted.speed - @speed * 5 <= measured.speed.rounded <= wanted.speed + @speed * 5
    and wanted.angle - @angle * 5 <= measured.angle.rounded <= wanted.angle + @angle * 5
}

// The points among which a reading with this fit chooses.
spec fn Tolerance.could_take(self, wanted: Setpoint, measured: Measured, fit: Fit) -> Bool {
  if fit == :within_tolerance { @allows(wanted, measured) } else { @is_aimed_at(wanted, measured) }
}

// Whether a's errors add up to less than b's, with each as a share of its tolerance. That is, what
// a loses in speed over the speed's tolerance is less than what it gains in angle over the angle's.
spec fn Tolerance.is_nearer(self, a: Setpoint, b: Setpoint, measured: Measured) -> Bool {
  (speed, angle) = (measured.speed.rounded.units, measured.angle.rounded.units)
  speed_lost = (a.speed.units - speed).abs() - (b.speed.units - speed).abs()
  angle_gained = (b.angle.units - angle).abs() - (a.angle.units - angle).abs()
  speed_lost * @angle.units < angle_gained * @speed.units
}

// Finds the one point that a reading counts for, among the points of its run's configuration.
pub fn Tolerance.judge_reading(
  self,
  points: [Setpoint],
  measured: Measured,
  loads: MeasuredLoads,
) -> Match? {
  claim never panics

  // Its loads make no difference to which point that is.
  claim result?.at == @match_reading(points, measured)?.at

  // It's a hit exactly if it's within that point's tolerance, and on the scale.
  claim if result is some(found) {
    found.at < points.size
      and (found.fit == :within_tolerance)
        == (@allows(points[found.at], measured)
          and -1_000 <= loads.lift.floor
          and loads.lift.ceiling <= 1_000
          and -1_000 <= loads.drag.floor
          and loads.drag.ceiling <= 1_000
          and -1_000 <= loads.moment.floor
          and loads.moment.ceiling <= 1_000)
  }

  found = try @match_reading(points, measured)
  if loads.is_on_scale() { found } else { Match { ..found, fit: :out_of_tolerance } }
}

// What a reading would count for by its speed and angle alone.
fn Tolerance.match_reading(self, points: [Setpoint], measured: Measured) -> Match? {
  claim if result is some(found) {
    found.at < points.size
      and (found.fit == :within_tolerance) == @allows(points[found.at], measured)
  }

  // A usable reading is never thrown away, or taken for a miss of another point.
  claim if points.any(point => @allows(point, measured)) {
    result is some(found) and found.fit == :within_tolerance
  }

  // A reading counts for nothing exactly if it wasn't aimed at any point.
  claim (result is none) == every point in points { not @is_aimed_at(point, measured) }

  // It counts for the nearest point that could take it, and for the first of those that tie.
  claim if result is some(found) {
    @could_take(points[found.at], measured, found.fit) and every other in 0..points.size {
      if @could_take(points[other], measured, found.fit) {
        not @is_nearer(points[other], points[found.at], measured)
          and (found.at <= other or @is_nearer(points[found.at], points[other], measured))
      }
    }
  }

  if @nearest(points, measured, :within_tolerance) is some(at) {
    return Match { at, fit: :within_tolerance }
  }

  Match { at: try @nearest(points, measured, :out_of_tolerance), fit: :out_of_tolerance }
}

// The nearest of the points that a reading reaches with this fit, or the first of those that tie.
fn Tolerance.nearest(self, points: [Setpoint], measured: Measured, fit: Fit) -> Size? {
  claim match result {
    some(at) => at < points.size and @reaches(points[at], measured, fit)
    none => every point in points { not @reaches(point, measured, fit) }
  }

  claim if result is some(at) {
    every other in 0..points.size {
      if @reaches(points[other], measured, fit) {
        not @is_nearer(points[other], points[at], measured)
          and (at <= other or @is_nearer(points[at], points[other], measured))
      }
    }
  }

  rounded = measured.rounded()
  var best: Size? = none
  for at, point in points {
    // Only a point that's this near has a distance that can't overflow.
    invariant if best is some(other) {
      other < points.size and @is_aimed_at(points[other], measured)
    }

    if not @reaches(point, measured, fit) { continue }
    if best is some(other) and @distance(points[other], rounded) <= @distance(point, rounded) {
      continue
    }

    best = at
  }

  best
}

fn Tolerance.reaches(self, wanted: Setpoint, measured: Measured, fit: Fit) -> Bool {
  match fit {
    :within_tolerance =>
      measured.speed.is_near(wanted.speed, @speed) and measured.angle.is_near(wanted.angle, @angle)
    :out_of_tolerance => (measured.speed.rounded - wanted.speed).abs() <= @speed * miss_width
      and (measured.angle.rounded - wanted.angle).abs() <= @angle * miss_width
  }
}

// The sum of the two errors, each as a share of its tolerance. It's scaled to avoid dividing.
fn Tolerance.distance(self, wanted: Setpoint, measured: Rounded) -> Int {
  (measured.speed - wanted.speed).abs().units * @angle.units
    + (measured.angle - wanted.angle).abs().units * @speed.units
}
