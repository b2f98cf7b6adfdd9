// Which requested point a measurement is for.
import json { Json }
import sql { Row }
import ./lines { Angle, Speed }

pub type SpeedTolerance = Speed where it > 0
pub type AngleTolerance = Angle where it > 0

// How far a measurement may be from its point, to either side.
pub data Tolerance { speed: SpeedTolerance, angle: AngleTolerance }
pub Tolerance is Json

pub Tolerance is Row {
  speed as "speed_tolerance"
  angle as "angle_tolerance"
}

pub data Conditions { speed: Speed, angle: Angle }
pub Conditions is Row

// A reading that's within this many tolerances of a point was aimed at it. One that's further from
// every point, such as a reading with the wind off, wasn't requested.
const miss_width = 5

pub type Fit = within_tolerance | out_of_tolerance
pub Fit is Json
pub Fit is Row

// `at` is a position in the list of points.
pub data Match { at: Size, fit: Fit }

spec fn Tolerance.allows(self, wanted: Conditions, measured: Conditions) -> Bool {
  wanted.speed - @speed <= measured.speed <= wanted.speed + @speed
    and wanted.angle - @angle <= measured.angle <= wanted.angle + @angle
}

// Finds the one point that a reading counts for, among the points of its run's configuration.
pub fn Tolerance.match_reading(self, points: [Conditions], measured: Conditions) -> Match? {
  claim if result is some(found) {
    found.at < points.size
      and (found.fit == :within_tolerance) == @allows(points[found.at], measured)
  }

  // A usable reading is never thrown away, or taken for a miss of another point.
  claim if points.any(point => @allows(point, measured)) {
    result is some(found) and found.fit == :within_tolerance
  }

  if @nearest(points, measured, 1) is some(at) { return Match { at, fit: :within_tolerance } }
  Match { at: try @nearest(points, measured, miss_width), fit: :out_of_tolerance }
}

type Width = Int where 1 <= it <= miss_width

// The nearest of the points that are within `width` tolerances, or the first of those that tie.
fn Tolerance.nearest(self, points: [Conditions], measured: Conditions, width: Width) -> Size? {
  claim match result {
    some(at) => at < points.size and @reaches(points[at], measured, width)
    none => every point in points { not @reaches(point, measured, width) }
  }

  var best: Size? = none
  for at, point in points {
    if not @reaches(point, measured, width) { continue }
    if best is some(other) and @distance(points[other], measured) <= @distance(point, measured) {
      continue
    }

    best = at
  }

  best
}

fn Tolerance.reaches(self, wanted: Conditions, measured: Conditions, width: Width) -> Bool {
  (measured.speed - wanted.speed).abs() <= @speed * width
    and (measured.angle - wanted.angle).abs() <= @angle * width
}

// The sum of the two errors, each as a share of its tolerance. It's scaled to avoid dividing.
fn Tolerance.distance(self, wanted: Conditions, measured: Conditions) -> Int {
  (measured.speed - wanted.speed).abs().units * @angle.units
    + (measured.angle - wanted.angle).abs().units * @speed.units
}
