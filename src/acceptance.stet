// Where a point stands, given every attempt at it and the references around those.
import json { Json }
import sql { Row }
import ./matching { Fit }
import ./timeline { Timeline, Trust }

// What the tunnel still has to do for a point.
pub type Work = first_attempt | free_repeat
pub Work is Json

// In order of progress. A point has the furthest status that any of its attempts has.
pub table Status      | work: Work? {
  not_run             | :first_attempt
  out_of_tolerance    | :free_repeat
  no_reference_before | :free_repeat
  drifted             | :free_repeat
  awaiting_reference  | none
  accepted            | none
}

pub Status is Json
pub Status is Row

pub data Attempt { reading_id: Int, ran_at: Moment, fit: Fit }
pub Attempt is Row

// `reading_id` is the reading that was accepted, if one was.
pub data Standing { status: Status, reading_id: Int? = none }
pub Standing is Row

table status_of(fit: Fit, trust: Trust) -> Status {
  :out_of_tolerance | _                    => :out_of_tolerance
  :within_tolerance | :no_reference_before => :no_reference_before
  :within_tolerance | :drifted             => :drifted
  :within_tolerance | :awaiting_reference  => :awaiting_reference
  :within_tolerance | :trusted             => :accepted
}

spec fn Attempt.is_good(self, references: Timeline) -> Bool {
  @fit == :within_tolerance and references.brackets(@ran_at)
}

spec fn Attempt.is_earliest_good(self, attempts: [Attempt], references: Timeline) -> Bool {
  @is_good(references) and every other in attempts {
    if other.is_good(references) {
      @ran_at <= other.ran_at and (@ran_at < other.ran_at or @reading_id <= other.reading_id)
    }
  }
}

spec fn Attempt.hits_with(self, references: Timeline, trust: Trust) -> Bool {
  @fit == :within_tolerance and references.expected_trust(@ran_at) == trust
}

// The readings of one run have their ids in the order in which they were taken.
fn Attempt.is_before(self, other: Attempt) -> Bool {
  (@ran_at, @reading_id) < (other.ran_at, other.reading_id)
}

// The attempts may be in any order.
pub fn standing(attempts: [Attempt], references: Timeline) -> Standing {
  claim (result.status == :accepted) == any each in attempts { each.is_good(references) }
  claim (result.status == :accepted)
    == any each in attempts { each.hits_with(references, :trusted) }
  claim (result.status == :accepted) == (result.reading_id is not none)

  // Its result is the earliest good reading.
  claim if result.reading_id is some(id) {
    any each in attempts {
      each.reading_id == id and each.is_earliest_good(attempts, references)
    }
  }

  // A point is left off the list of work only if it's accepted, or the next reference may accept
  // it.
  claim (result.status.work is none) == any each in attempts {
    each.hits_with(references, :trusted) or each.hits_with(references, :awaiting_reference)
  }

  // So any other that has been tried is a free repeat.
  claim (result.status.work == :first_attempt) == attempts.is_empty()

  // A free repeat gives the reason that came closest to a result.
  claim if result.status.work == :free_repeat {
    result.status
      == if any each in attempts { each.hits_with(references, :drifted) } {
        Status.drifted
      } else if any each in attempts { each.fit == :within_tolerance } {
        Status.no_reference_before
      } else {
        Status.out_of_tolerance
      }
  }

  var best = Status.not_run, earliest: Attempt? = none
  for at, attempt in attempts {
    invariant match earliest {
      some(good) => attempts.has(good) and good.is_earliest_good(attempts[..at], references)
      none => every each in attempts[..at] { not each.is_good(references) }
    }

    if earliest is some(good) and good.is_before(attempt) { continue }

    status = status_of(attempt.fit, references.trust(attempt.ran_at))
    if status == :accepted { earliest = attempt }
    if Int(status) > Int(best) { best = status }
  }

  Standing { status: best, reading_id: earliest?.reading_id }
}

// A point is reopened if it's no longer accepted, or goes back on the list of work.
pub fn is_reopened(before: Status, after: Status) -> Bool {
  (before == :accepted and after != :accepted) or (before.work is none and after.work is not none)
}

// A failed reference reopens a point exactly if every attempt that had made it accepted, or had it
// waiting, depended on that reference.
pub proof fn failure_reopens_its_points(
  attempts: [Attempt],
  before: Timeline,
  after: Timeline,
  failed: Moment,
  was: Status,
  now: Status,
) {
  require timeline.gains_failure(before, after, failed)
  require was == standing(attempts, before).status, now == standing(attempts, after).status

  claim if was == :accepted {
    is_reopened(was, now) == all_hits_depend(attempts, before, :trusted, failed)
  }

  // One that isn't reopened stands just as it did.
  claim if was.work is none { is_reopened(was, now) == (now != was) }

  claim if was == :awaiting_reference {
    is_reopened(was, now) == all_hits_depend(attempts, before, :awaiting_reference, failed)
  }

  claim if was.work is not none { now.work == was.work and not is_reopened(was, now) }

  prove every each in attempts {
    after.expected_trust(each.ran_at)
      == if before.depends(each.ran_at, failed) {
        :drifted
      } else {
        before.expected_trust(each.ran_at)
      }
  } by {
    timeline.failure_spoils_its_runs(before, after, failed, each.ran_at)
  }
}

// A passing reference never takes a point away from its owner, or puts one back on the list of
// work.
pub proof fn pass_reopens_nothing(
  attempts: [Attempt],
  before: Timeline,
  after: Timeline,
  passed: Moment,
  was: Status,
  now: Status,
) {
  require timeline.gains_pass(before, after, passed)
  require every each in attempts { each.ran_at != passed }
  require was == standing(attempts, before).status, now == standing(attempts, after).status

  claim not is_reopened(was, now)
  claim if was == :accepted { now == :accepted }

  prove every each in attempts {
    (if each.hits_with(before, :trusted) { each.hits_with(after, :trusted) })
      and if each.hits_with(before, :awaiting_reference) {
        each.hits_with(after, :awaiting_reference) or each.hits_with(after, :trusted)
      }
  } by {
    timeline.pass_spoils_no_run(before, after, passed, each.ran_at)
  }
}

spec fn all_hits_depend(
  attempts: [Attempt],
  references: Timeline,
  trust: Trust,
  failed: Moment,
) -> Bool {
  every each in attempts {
    if each.hits_with(references, trust) { references.depends(each.ran_at, failed) }
  }
}
