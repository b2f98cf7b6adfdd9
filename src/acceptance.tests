import ./timeline { Verdict }

// References pass at 10, 20 and 40 seconds, and fail at 30. A reading's id is its time.
fn standing_of(hits: [Int], misses: [Int] = []) -> Standing {
  verdicts =
    [10, 20, 30, 40].map(at => Verdict { ran_at: Moment.from_seconds(at), has_passed: at != 30 })
  attempts = misses.map(at => attempt(at, :out_of_tolerance))
    + hits.map(at => attempt(at, :within_tolerance))
  standing(attempts, Timeline { verdicts })
}

fn attempt(second: Int, fit: Fit) -> Attempt {
  Attempt { reading_id: second, ran_at: Moment.from_seconds(second), fit }
}

expect standing_of([]).status == :not_run
expect standing_of([], misses: [15, 25, 45]).status == :out_of_tolerance
expect standing_of([5], misses: [15]).status == :no_reference_before
expect standing_of([25, 5]).status == :drifted
expect standing_of([45, 35]).status == :awaiting_reference
expect standing_of([5, 15, 16, 25], misses: [11]) == Standing { status: :accepted, reading_id: 15 }
expect standing_of([25, 17, 15, 16]) == Standing { status: :accepted, reading_id: 15 }
