// A slow and plain version of SPEC.md's rules, which calls nothing of the server's.
import json { Json }

// A point's speed and angle are in thousandths, and what a reading sent is in ten-thousandths. A
// moment stands for all three coefficients, and is in ten-millionths.
pub data Point { id: Int, order: Int, configuration: Text, speed: Int, angle: Int }
pub data Reading { speed: Int, angle: Int, moment: Int = 0 }
pub data Run { order: Int, configuration: Text, readings: List<Reading> }
pub type Event = reference(Bool) | run(Run)

// `place` is the reading's position in its run, and `before` and `after` say whether the nearest
// reference on that side passed.
pub data Attempt { minute: Int, place: Int, reading: Reading, before: Bool?, after: Bool? }

// `minutes` has what the tunnel did in each minute, as far as it has been uploaded. `starts` has
// the minute at which each standard starts, in the order in which they were added. `charges` and
// `credits` have a point's id for each that was made.
pub data Model {
  points: List<Point>,
  minutes: List<Event?>,
  starts: List<Int>,
  charges: List<Int> = [],
  credits: List<Int> = [],
}

pub data Changes { accepted: List<Int>, reopened: List<Int>, credited: List<Int>? }
pub Changes is Json

// Which standard judges a reference, as a position in `starts`.
pub fn Model.standard_at(self, minute: Int) -> Int {
  @starts.find_last_where(start => start <= minute) else 0
}

// Returns false if the standard is refused.
pub fn Model.add_standard(edit self, start: Int) -> Bool {
  for minute, event in @minutes {
    if event is some(:reference(_)) and start <= minute { return false }
  }

  @starts.push(start)
  true
}

// Drops the last digit. A half goes away from zero.
pub fn rounded(sent: Int) -> Int { sent.sign() * ((sent.abs() + 5) / 10) }

// The tolerances are 0.5 m/s and 0.1 degrees. No reading may be within five of two points.
fn Point.is_aimed_at_by(self, reading: Reading) -> Bool {
  (rounded(reading.speed) - @speed).abs() <= 2_500
    and (rounded(reading.angle) - @angle).abs() <= 500
}

pub fn Point.is_hit_by(self, reading: Reading) -> Bool {
  (reading.speed - @speed * 10).abs() <= 5_000
    and (reading.angle - @angle * 10).abs() <= 1_000
    and reading.moment.abs() <= 10_000_000_000
}

pub fn Model.point_for(self, run: Run, reading: Reading) -> Point? {
  @points.first_where(point => {
    point.order == run.order
      and point.configuration == run.configuration
      and point.is_aimed_at_by(reading)
  })
}

// Whether the first reference in this direction passed, or none if there isn't one.
fn Model.next_reference(self, minute: Int, direction: Int) -> Bool? {
  var at = minute
  while 0 <= at < @minutes.size {
    if @minutes[at] is some(:reference(has_passed)) { return has_passed }
    at += direction
  }

  none
}

// Oldest first.
fn Model.attempts(self, point: Point) -> List<Attempt> {
  var found = List<Attempt>()
  for minute, event in @minutes {
    some(:run(run)) = event else continue
    (before, after) = (@next_reference(minute, -1), @next_reference(minute, 1))
    for place, reading in run.readings {
      if @point_for(run, reading) != point { continue }
      found.push(Attempt { minute, place, reading, before, after })
    }
  }

  found
}

fn Model.hits(self, point: Point) -> List<Attempt> {
  @attempts(point).filter(attempt => point.is_hit_by(attempt.reading))
}

pub fn Model.result(self, point: Point) -> Attempt? {
  @hits(point).first_where(hit => hit.before == true and hit.after == true)
}

pub fn Model.status(self, point: Point) -> Text {
  hits = @hits(point)
  if @result(point) is not none { return "accepted" }
  if hits.any(hit => hit.before == true and hit.after is none) { return "awaiting_reference" }
  if hits.any(hit => hit.before == false or hit.after == false) { return "drifted" }
  if not hits.is_empty() { return "no_reference_before" }
  if @was_tried(point) { "out_of_tolerance" } else { "not_run" }
}

pub fn Model.remains(self, point: Point) -> Bool {
  not @hits(point).any(hit => hit.before == true and hit.after != false)
}

pub fn Model.was_tried(self, point: Point) -> Bool { not @attempts(point).is_empty() }

fn Model.is_charged(self, point: Point) -> Bool {
  @charges.count(id => id == point.id) > @credits.count(id => id == point.id)
}

pub fn Model.record(edit self, minute: Int, take event: Event) -> Changes {
  earlier = copy self
  @minutes[minute] = event
  @changes_since(earlier)
}

// What's withdrawn is forgotten, as if it had never been uploaded. A replacement is a reference's
// minute and whether it passed.
pub fn Model.withdraw(edit self, minute: Int, replacement: (Int, Bool)?) -> Changes {
  earlier = copy self
  @minutes[minute] = none
  if replacement is some((at, has_passed)) { @minutes[at] = Event.reference(has_passed) }

  credited = earlier.points
    .filter(point => {
      has_lost_result = earlier.result(point) is not none and @result(point) is none
      earlier.is_charged(point) and (has_lost_result or not @was_tried(point))
    })
    .map(point => point.id)

  @credits.extend(credited)
  Changes { ..@changes_since(earlier), credited }
}

fn Model.changes_since(edit self, earlier: Model) -> Changes {
  var changes = Changes { accepted: [], reopened: [], credited: none }
  for point in earlier.points {
    (had_result, has_result) = (earlier.result(point) is not none, @result(point) is not none)
    if has_result and not @is_charged(point) { @charges.push(point.id) }
    if has_result and not had_result { changes.accepted.push(point.id) }
    if (had_result and not has_result) or (@remains(point) and not earlier.remains(point)) {
      changes.reopened.push(point.id)
    }
  }

  changes
}
