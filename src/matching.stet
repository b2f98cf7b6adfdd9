// Which requested point a measurement is for.
import json { Json }
import sql { Row }
import ./drift { MeasuredLoads }
import ./lines { Angle, MeasuredAngle, MeasuredSpeed, Speed }

pub type SpeedTolerance = Speed where it > 0
pub type AngleTolerance = Angle where it > 0

// How far a measurement may be from its point, to either side.
pub data Tolerance { speed: SpeedTolerance, angle: AngleTolerance }
pub Tolerance is Json

pub Tolerance is Row {
  speed as "speed_tolerance"
  angle as "angle_tolerance"
}

pub data Conditions { speed: MeasuredSpeed, angle: MeasuredAngle }
pub Conditions is Row

// A reading that's within this many tolerances of a point was aimed at it. One that's further from
// every point, such as a reading with the wind off, wasn't requested.
const miss_width = 5

pub type Fit = within_tolerance | out_of_tolerance
pub Fit is Json
pub Fit is Row

// `at` is a position in the list of points.
pub data Match { at: Size, fit: Fit }

spec fn Tolerance.allows(self, wanted: Conditions, measured: Conditions) -> Bool {
  wanted.speed - @speed <= measured.speed <= wanted.speed + @speed
    and wanted.angle - @angle <= measured.angle <= wanted.angle + @angle
}

// Whether a reading is close enough to a point to have been aimed at it.
spec fn Tolerance.is_aimed_at(self, wanted: Conditions, measured: Conditions) -> Bool {
  wanted.speed - @speed * 5 <= measured.speed <= wanted.speed + @speed * 5
    and wanted.angle - @angle * 5 <= measured.angle <= wanted.angle + @angle * 5
}

// The points among which a reading with this fit chooses.
spec fn Tolerance.could_take(self, wanted: Conditions, measured: Conditions, fit: Fit) -> Bool {
  if fit == :within_tolerance { @allows(wanted, measured) } else { @is_aimed_at(wanted, measured) }
}

// Whether a's errors add up to less than b's, with each as a share of its tolerance. That is, what
// a loses in speed over the speed's tolerance is less than what it gains in angle over the angle's.
spec fn Tolerance.is_nearer(self, a: Conditions, b: Conditions, measured: Conditions) -> Bool {
  speed_lost =
    (a.speed.units - measured.speed.units).abs() - (b.speed.units - measured.speed.units).abs()
  angle_gained =
    (b.angle.units - measured.angle.units).abs() - (a.angle.units - measured.angle.units).abs()
  speed_lost * @angle.units < angle_gained * @speed.units
}

// Finds the one point that a reading counts for, among the points of its run's configuration.
pub fn Tolerance.judge_reading(
  self,
  points: [Conditions],
  measured: Conditions,
  loads: MeasuredLoads,
) -> Match? {
  claim never panics

  // Its loads make no difference to which point that is.
  claim result?.at == @match_reading(points, measured)?.at

  // It's a hit exactly if it's within that point's tolerance, and on the scale.
  claim if result is some(found) {
    found.at < points.size
      and (found.fit == :within_tolerance)
        == (@allows(points[found.at], measured)
          and -1_000 <= loads.lift.floor
          and loads.lift.ceiling <= 1_000
          and -1_000 <= loads.drag.floor
          and loads.drag.ceiling <= 1_000
          and -1_000 <= loads.moment.floor
          and loads.moment.ceiling <= 1_000)
  }

  found = try @match_reading(points, measured)
  if loads.is_on_scale() { found } else { Match { ..found, fit: :out_of_tolerance } }
}

// What a reading would count for by its speed and angle alone.
fn Tolerance.match_reading(self, points: [Conditions], measured: Conditions) -> Match? {
  claim if result is some(found) {
    found.at < points.size
      and (found.fit == :within_tolerance) == @allows(points[found.at], measured)
  }

  // A usable reading is never thrown away, or taken for a miss of another point.
  claim if points.any(point => @allows(point, measured)) {
    result is some(found) and found.fit == :within_tolerance
  }

  // A reading counts for nothing exactly if it wasn't aimed at any point.
  claim (result is none) == every point in points { not @is_aimed_at(point, measured) }

  // It counts for the nearest point that could take it, and for the first of those that tie.
  claim if result is some(found) {
    @could_take(points[found.at], measured, found.fit) and every other in 0..points.size {
      if @could_take(points[other], measured, found.fit) {
        not @is_nearer(points[other], points[found.at], measured)
          and (found.at <= other or @is_nearer(points[found.at], points[other], measured))
      }
    }
  }

  if @nearest(points, measured, 1) is some(at) { return Match { at, fit: :within_tolerance } }
  Match { at: try @nearest(points, measured, miss_width), fit: :out_of_tolerance }
}

type Width = Int where 1 <= it <= miss_width

// The nearest of the points that are within `width` tolerances, or the first of those that tie.
fn Tolerance.nearest(self, points: [Conditions], measured: Conditions, width: Width) -> Size? {
  claim match result {
    some(at) => at < points.size and @reaches(points[at], measured, width)
    none => every point in points { not @reaches(point, measured, width) }
  }

  claim if result is some(at) {
    every other in 0..points.size {
      if @reaches(points[other], measured, width) {
        not @is_nearer(points[other], points[at], measured)
          and (at <= other or @is_nearer(points[at], points[other], measured))
      }
    }
  }

  var best: Size? = none
  for at, point in points {
    if not @reaches(point, measured, width) { continue }
    if best is some(other) and @distance(points[other], measured) <= @distance(point, measured) {
      continue
    }

    best = at
  }

  best
}

fn Tolerance.reaches(self, wanted: Conditions, measured: Conditions, width: Width) -> Bool {
  (measured.speed - wanted.speed).abs() <= @speed * width
    and (measured.angle - wanted.angle).abs() <= @angle * width
}

// The sum of the two errors, each as a share of its tolerance. It's scaled to avoid dividing.
fn Tolerance.distance(self, wanted: Conditions, measured: Conditions) -> Int {
  (measured.speed - wanted.speed).abs().units * @angle.units
    + (measured.angle - wanted.angle).abs().units * @speed.units
}
