const usual = Tolerance { speed: 0.5, angle: 0.1 }

fn at(speed: Speed, angle: Angle) -> Setpoint { Setpoint { speed, angle } }

fn sent(speed: Str, angle: Str) -> Measured {
  Measured { speed: json.decode(speed), angle: json.decode(angle) }
}

fn hit(position: Size) -> Match? { Match { at: position, fit: :within_tolerance } }
fn miss(position: Size) -> Match? { Match { at: position, fit: :out_of_tolerance } }

test "a reading hits up to the tolerance, and misses up to five times that" {
  points = [at(50, -2), at(50, 2)]
  expect usual.match_reading(points, sent("50.5", "1.9")) == hit(1)
  expect usual.match_reading(points, sent("49.499", "-2")) == miss(0)
  expect usual.match_reading(points, sent("50", "2.101")) == miss(1)
  expect usual.match_reading(points, sent("52.5", "2.5")) == miss(1)
  expect usual.match_reading(points, sent("52.501", "2")) is none
  expect usual.match_reading(points, sent("50", "2.501")) is none
  expect usual.match_reading([], sent("50", "2")) is none
}

test "where tolerances overlap, a reading counts for the nearest point, or the first of a tie" {
  points = [at(50, 2.1), at(50, 2)]
  expect usual.match_reading(points, sent("50", "2.04")) == hit(1)
  expect usual.match_reading(points, sent("50", "2.05")) == hit(0)

  // 0.2 m/s is a smaller share of its tolerance than 0.05 degrees is.
  expect usual.match_reading([at(50, 2.05), at(50.2, 2)], sent("50", "2")) == hit(1)
}

test "a reading that's off the scale misses the point that it would have hit, and not a nearer one" {
  broken = json.decode<MeasuredLoads>(`{"lift":9999,"drag":0,"moment":0}`)
  expect usual.judge_reading([at(50, 2.11), at(50.5, 2.1)], sent("50", "2"), broken) == miss(1)
  expect usual.judge_reading([at(50, 2)], sent("0", "2"), broken) is none
}

test "a point that a reading hits wins over a nearer one that it misses" {
  expect usual.match_reading([at(50, 2.11), at(50.5, 2.1)], sent("50", "2")) == hit(1)
}

test "a reading that only rounding would bring within tolerance is a miss" {
  for (speed, angle) in [("50.5004", "2"), ("49.4995", "2"), ("50", "2.1001"), ("50", "1.89999")] {
    expect usual.match_reading([at(50, 2)], sent(speed, angle)) == miss(0)
  }

  expect usual.match_reading([at(50, 2)], sent("50.49999", "1.9004")) == hit(0)

  // It still hits a point that it really is within tolerance of.
  expect usual.match_reading([at(50, 2), at(51, 2)], sent("50.5004", "2")) == hit(1)
}

test "the rounded values say which point is nearest, and whether a reading was aimed at it" {
  expect usual.match_reading([at(50, 2.1), at(50, 2)], sent("50", "2.0496")) == hit(0)
  expect usual.match_reading([at(50, 2)], sent("52.5004", "1.4995")) == miss(0)
  expect usual.match_reading([at(50, 2)], sent("52.5005", "2")) is none
}
