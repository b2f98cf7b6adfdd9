// Which requested point a measurement is for.
import json { Json }
import sql { Row }
import ./lines { Angle, Speed }

pub type SpeedTolerance = Speed where it > 0
pub type AngleTolerance = Angle where it > 0

// How far a measurement may be from its point, to either side.
pub data Tolerance { speed: SpeedTolerance, angle: AngleTolerance }
pub Tolerance is Json

pub Tolerance is Row {
  speed as "speed_tolerance"
  angle as "angle_tolerance"
}
