// Whether a reference run shows that the instruments have drifted.
import json { Json }
import sql { Row }
import ./measurement { Measurement }

// The balance's scale runs from minus this to this.
const max_coefficient = 1_000

pub type Millionths = Decimal(6)
pub type Coefficient = Millionths where -max_coefficient <= it <= max_coefficient
pub type Limit = Coefficient where it >= 0

// A broken balance reads far off its scale, and that has to be recorded too.
pub type MeasuredCoefficient = Measurement<Millionths>

// The coefficients of lift, drag and pitching moment, on the balance's scale.
pub data Loads { lift: Coefficient, drag: Coefficient, moment: Coefficient }
pub Loads is Json
pub Loads is Row

// What the balance reported, whether or not that's on its scale.
pub data MeasuredLoads {
  lift: MeasuredCoefficient,
  drag: MeasuredCoefficient,
  moment: MeasuredCoefficient,
}

pub MeasuredLoads is Json
pub MeasuredLoads is Row

pub fn MeasuredLoads.is_on_scale(self) -> Bool {
  @lift.is_near(0, max_coefficient)
    and @drag.is_near(0, max_coefficient)
    and @moment.is_near(0, max_coefficient)
}

// What the reference run should measure, and how far from that each coefficient may be.
pub data Standard { expected: Loads, lift_limit: Limit, drag_limit: Limit, moment_limit: Limit }
pub Standard is Json
pub Standard is Row

pub fn Standard.is_met_by(self, measured: MeasuredLoads) -> Bool {
  claim result
    == (@expected.lift - @lift_limit <= measured.lift.floor
      and measured.lift.ceiling <= @expected.lift + @lift_limit
      and @expected.drag - @drag_limit <= measured.drag.floor
      and measured.drag.ceiling <= @expected.drag + @drag_limit
      and @expected.moment - @moment_limit <= measured.moment.floor
      and measured.moment.ceiling <= @expected.moment + @moment_limit)

  measured.lift.is_near(@expected.lift, @lift_limit)
    and measured.drag.is_near(@expected.drag, @drag_limit)
    and measured.moment.is_near(@expected.moment, @moment_limit)
}

test "a reference passes at its limits, and fails if any one coefficient is past them" {
  expected = Loads { lift: 0.5, drag: 0.03, moment: -0.1 }
  standard = Standard { expected, lift_limit: 0.01, drag_limit: 0.001, moment_limit: 0.005 }
  expect standard.is_met_by(json.decode(`{"lift":0.51,"drag":0.029,"moment":-0.105}`))
  expect not standard.is_met_by(json.decode(`{"lift":0.489999,"drag":0.03,"moment":-0.1}`))
  expect not standard.is_met_by(json.decode(`{"lift":0.5,"drag":0.031001,"moment":-0.1}`))
  expect not standard.is_met_by(json.decode(`{"lift":0.5,"drag":0.03,"moment":-0.094999}`))
}
