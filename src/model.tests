// A slow and plain version of SPEC.md's rules, which calls nothing of the server's.

// Points are numbered from 0, across all orders.
pub type Event = reference(Bool) | run(Run)
pub data Run { hits: List<Int>, misses: List<Int> }

// `minutes` has what the tunnel did in each minute, as far as it has been uploaded.
pub data Model { minutes: List<Event?>, ever_accepted: Set<Int> = Set() }

// Whether the first reference in this direction passed, or none if there isn't one.
fn Model.next_reference(self, minute: Int, direction: Int) -> Bool? {
  var at = minute
  while 0 <= at < @minutes.size {
    if @minutes[at] is some(:reference(has_passed)) { return has_passed }
    at += direction
  }

  none
}

// The first minute that hit this point after a passing reference, and has this one next.
fn Model.first_hit(self, point: Int, closing: Bool?) -> Int? {
  for minute, event in @minutes {
    some(:run(run)) = event else continue
    if run.hits.has(point)
        and @next_reference(minute, -1) == true
        and @next_reference(minute, 1) == closing {
      return minute
    }
  }

  none
}

pub fn Model.accepted_minute(self, point: Int) -> Int? { @first_hit(point, true) }

pub fn Model.remains(self, point: Int) -> Bool {
  @first_hit(point, true) is none and @first_hit(point, none) is none
}

pub fn Model.was_tried(self, point: Int) -> Bool {
  @minutes.any(event => event is some(:run(run)) and (run.hits.has(point) or run.misses.has(point)))
}

pub fn Model.record(edit self, minute: Int, take event: Event, point_count: Int) {
  @minutes[minute] = event
  for point in 0..point_count {
    if @accepted_minute(point) is not none { @ever_accepted.add(point) }
  }
}
