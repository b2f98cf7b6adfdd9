// An order's lines, and the test points that they ask for.
import json { Json }
import sql { Row }
import ./measurement { Measurement }

pub type MetersPerSecond = Decimal(3)
pub type Degrees = Decimal(3)

pub type Speed = MetersPerSecond where 0 <= it <= 10_000
pub type Angle = Degrees where -360 <= it <= 360
pub type Step = Degrees where 0 < it <= 720

// An instrument may report what nobody could order, such as -0.01 m/s with the wind off.
pub type MeasuredSpeed = Measurement<MetersPerSecond>
pub type MeasuredAngle = Measurement<Degrees>

// Runs are matched and work is grouped by this name, so it has only one spelling.
pub type Configuration = Text
  where is_configuration(it), "must be 1 to 64 lower-case letters, digits, '.', '_' or '-'"

fn is_configuration(name: Str) -> Bool {
  1 <= name.size <= 64 and name.bytes.all(c => c is 'a'..='z' | '0'..='9' | '.' | '_' | '-')
}

// The angles from `first` to `last`, both included.
pub data Sweep { first: Angle, last: Angle, step: Step }
  where first <= last and (last.units - first.units) % step.units == 0,
    "must rise from first to last in whole steps"

pub Sweep is Json

pub data Line { configuration: Configuration, speed: Speed, sweep: Sweep }
pub Line is Json

pub data Target { configuration: Configuration, speed: Speed, angle: Angle }
pub Target is Json
pub Target is Row

pub fn Sweep.count(self) -> Int { (@last.units - @first.units) / @step.units + 1 }

pub fn Sweep.angles(self) -> List<Angle> {
  claim result.size >= 1 and result[0] == @first and result[result.size - 1] == @last
  claim every at in 1..result.size { result[at] == result[at - 1] + @step }

  List.filled_by(@count(), at => Angle(@first + @step * at))
}

fn Line.target_at(self, angle: Angle) -> Target {
  claim result.configuration == @configuration and result.speed == @speed and result.angle == angle

  Target { configuration: @configuration, speed: @speed, angle }
}

// Lines may overlap, as when a fine sweep covers part of a coarse one. A point that several of them
// ask for is still one point, so it's run and billed once.
pub fn targets(lines: [Line]) -> List<Target> {
  claim every target in result { result.count(other => other == target) == 1 }
  claim every line in lines {
    every angle in line.sweep.angles() { result.has(line.target_at(angle)) }
  }

  claim every target in result {
    any line in lines {
      target == line.target_at(target.angle) and line.sweep.angles().has(target.angle)
    }
  }

  var found = Set<Target>()
  for at, line in lines {
    // Without these, the proof takes a minute of searching.
    invariant every target in found.keys() {
      any each in lines {
        target == each.target_at(target.angle) and each.sweep.angles().has(target.angle)
      }
    }

    invariant every done in lines[..at] {
      every angle in done.sweep.angles() { found.has(done.target_at(angle)) }
    }

    for angle in line.sweep.angles() { found.add(line.target_at(angle)) }
  }

  found.keys()
}

expect Sweep { first: -1, last: 0.5, step: 0.75 }.angles() == [-1, -0.25, 0.5]
expect Sweep { first: 3, last: 3, step: 1 }.angles() == [3]

test "lines share a point only if its configuration, speed and angle are all the same" {
  coarse = Line { configuration: "clean", speed: 50, sweep: Sweep { first: 0, last: 4, step: 2 } }
  fine = Line { ..copy coarse, sweep: Sweep { first: 2, last: 4, step: 1 } }
  expect targets([copy coarse, fine]).map(target => target.angle) == [0, 2, 4, 3]
  expect targets([copy coarse, Line { ..copy coarse, speed: 60 }]).size == 6
  expect targets([copy coarse, Line { ..copy coarse, configuration: "flaps" }]).size == 6
}
