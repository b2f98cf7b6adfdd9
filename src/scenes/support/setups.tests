// The states from which scenes start.
import server/scenarios { TestClient }
import ../../main { with_server }
import ./replies { judgment, statuses }
import ./requests { add_account, line, open_tunnel, place_order, reference_at, reject, run_at }

// Runs a scene with an operator, an aerodynamicist and her order. Their accounts are 2 and 3. Its
// points have the ids 1, 2 and 3, and are at 0, 2 and 4 degrees. References have passed at the
// times in `passes`, with ids from 1.
pub fn with_order(passes: [Str] = [], scene: fn(TestClient, TestClient, Int)) {
  with_server(() => {
    (otto, ann) = (open_tunnel(), add_account("ann", :aerodynamicist))
    id = place_order(ann, [line("clean", 50, 0, 4)]).int_at("id")
    for time in passes { expect judgment(reference_at(otto, time)) == (1, true) }
    scene(otto, ann, id)
  })
}

pub fn between_passes(scene: fn(TestClient, TestClient, Int)) {
  with_order(["09:00", "10:00"], scene)
}

pub type Failure = past_its_limit | rejected

// Reference 1 passed at 09:00, and reference 2 failed at 10:00. So a good run at 09:30 has drifted,
// and was never billed.
pub fn with_drifted_run(
  failure: Failure = :past_its_limit,
  scene: fn(TestClient, TestClient, Int),
) {
  with_order(["09:00"], (otto, ann, id) => {
    _ = match failure {
      :past_its_limit => reference_at(otto, "10:00", lift: "5")
      :rejected => reject(otto, reference_at(otto, "10:00").int_at("id"))
    }

    _ = run_at(otto, id, "09:30")
    expect statuses(ann, id) == "drifted drifted drifted"
    scene(otto, ann, id)
  })
}
