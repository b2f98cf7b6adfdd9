// What the reference runs say about a run that was made among them.
import sql { Row }

// When a reference ran, and whether it passed.
pub data Verdict { ran_at: Moment, has_passed: Bool }
pub Verdict is Row

// Every reference in some stretch of time, oldest first.
pub data Timeline { verdicts: List<Verdict> }
  where every at in 1..verdicts.size { verdicts[at - 1].ran_at < verdicts[at].ran_at }

pub type Trust = trusted | awaiting_reference | drifted | no_reference_before

// A run depends on a reference if no other was made between the two.
pub spec fn Timeline.depends(self, run: Moment, reference: Moment) -> Bool {
  every other in @verdicts {
    not (reference < other.ran_at < run) and not (run < other.ran_at < reference)
  }
}

pub spec fn Timeline.expected_trust(self, run: Moment) -> Trust {
  if any each in @verdicts { not each.has_passed and @depends(run, each.ran_at) } {
    return :drifted
  }

  if every each in @verdicts { each.ran_at >= run } { return :no_reference_before }
  if every each in @verdicts { each.ran_at <= run } { return :awaiting_reference }
  :trusted
}

// There's a passing reference on each side of the run, and none failed from one to the other.
pub spec fn Timeline.brackets(self, run: Moment) -> Bool {
  any opening in @verdicts {
    any closing in @verdicts {
      opening.ran_at < run < closing.ran_at and every each in @verdicts {
        if opening.ran_at <= each.ran_at <= closing.ran_at { each.has_passed }
      }
    }
  }
}

pub fn Timeline.trust(self, run: Moment) -> Trust {
  claim result == @expected_trust(run)
  claim (result == :trusted) == @brackets(run)

  earlier = @verdicts.partition_point(each => each.ran_at < run)
  (opening, closing) = (@verdicts.get(earlier - 1), @verdicts.get(earlier))
  if closing?.ran_at == run {
    panic("the tunnel's log gives each run and reference its own time")
  }

  if opening?.has_passed == false or closing?.has_passed == false { return :drifted }
  if opening is none { return :no_reference_before }
  if closing is none { return :awaiting_reference }
  :trusted
}

// `after` is `before` with a failed reference at this time, either added or in place of one that
// had passed.
pub spec fn gains_failure(before: Timeline, after: Timeline, failed: Moment) -> Bool {
  after.verdicts.has(Verdict { ran_at: failed, has_passed: false })
    and (every each in after.verdicts { each.ran_at == failed or before.verdicts.has(each) })
    and (every each in before.verdicts { each.ran_at == failed or after.verdicts.has(each) })
}

// A failed reference spoils the runs that depend on it, and changes nothing for any other.
pub proof fn failure_spoils_its_runs(
  before: Timeline,
  after: Timeline,
  failed: Moment,
  run: Moment,
) {
  require gains_failure(before, after, failed)

  claim if before.depends(run, failed) {
    after.expected_trust(run) == :drifted
  } else {
    after.expected_trust(run) == before.expected_trust(run)
  }
}

// `after` is `before` with one more reference, which passed.
pub spec fn gains_pass(before: Timeline, after: Timeline, passed: Moment) -> Bool {
  added = Verdict { ran_at: passed, has_passed: true }
  after.verdicts.has(added)
    and (every each in after.verdicts { each == added or before.verdicts.has(each) })
    and (every each in before.verdicts { after.verdicts.has(each) })
}

// A passing reference changes nothing for a run that doesn't depend on it, and spoils no run.
pub proof fn pass_spoils_no_run(before: Timeline, after: Timeline, passed: Moment, run: Moment) {
  require gains_pass(before, after, passed), run != passed

  claim if not before.depends(run, passed) {
    after.expected_trust(run) == before.expected_trust(run)
  }

  claim if before.expected_trust(run) == :trusted { after.expected_trust(run) == :trusted }
  claim if before.expected_trust(run) == :awaiting_reference {
    after.expected_trust(run) is :awaiting_reference | :trusted
  }
}
