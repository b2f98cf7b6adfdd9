// Each character is a second: + is a passing reference, - is a failed one, and r is a run.
fn trust_of_runs(picture: Str) -> List<Trust> {
  var verdicts = List<Verdict>(), runs = List<Moment>()
  for second, mark in picture.bytes {
    ran_at = Moment.from_seconds(second)
    if mark == 'r' {
      runs.push(ran_at)
    } else {
      verdicts.push(Verdict { ran_at, has_passed: mark == '+' })
    }
  }

  timeline = Timeline { verdicts }
  runs.map(run => timeline.trust(run))
}

expect trust_of_runs("r") == [:no_reference_before]
expect trust_of_runs("r+r+r") == [:no_reference_before, :trusted, :awaiting_reference]
expect trust_of_runs("+r+r-r+r+") == [:trusted, :drifted, :drifted, :trusted]
expect trust_of_runs("-+r+-") == [:trusted]

// Neither of these needs its other reference, since that couldn't save it.
expect trust_of_runs("r-r") == [:drifted, :drifted]
