// The states from which scenes start.
import server/scenarios { TestClient }
import ../../main { with_server }
import ./replies { clean_statuses, judgment }
import ./requests { add_account, line, open_tunnel, place_order, reference_at, reject, run_at }

// Runs a scene with an operator, an aerodynamicist and her order. Its points have the ids 1, 2 and
// 3, and are at 0, 2 and 4 degrees.
pub fn with_order(scene: fn(TestClient, TestClient, Int)) {
  with_server(() => {
    (otto, ann) = (open_tunnel(), add_account("ann", :aerodynamicist))
    scene(otto, ann, place_order(ann, [line("clean", 50, 0, 4)]).int_at("id"))
  })
}

// Like `with_order`, with passing references at 09:00 and 10:00.
pub fn between_passes(scene: fn(TestClient, TestClient, Int)) {
  with_order((otto, ann, id) => {
    for time in ["09:00", "10:00"] { _ = reference_at(otto, time) }
    scene(otto, ann, id)
  })
}

// Like `with_order`, and the order also asks for flaps-20, as points 4 to 6. There are passing
// references at these times, with ids from 1. Otto's account is 2.
pub fn with_flaps_order(passes: [Str], scene: fn(TestClient, TestClient, Int)) {
  with_server(() => {
    (otto, ann) = (open_tunnel(), add_account("ann", :aerodynamicist))
    id = place_order(ann, [line("clean", 50, 0, 4), line("flaps-20", 50, 0, 4)]).int_at("id")
    for time in passes { expect judgment(reference_at(otto, time)) == (1, true) }
    scene(otto, ann, id)
  })
}

// References pass at 09:00 and 11:00. Reference 3, at 10:00, was mistyped, and spoils a good run.
pub fn with_mistyped_reference(scene: fn(TestClient, TestClient, Int)) {
  with_flaps_order(["09:00", "11:00"], (otto, ann, id) => {
    _ = reference_at(otto, "10:00", lift: "5")
    _ = run_at(otto, id, "09:30")
    expect clean_statuses(ann, id) == "drifted drifted drifted"
    scene(otto, ann, id)
  })
}

// Reference 2, at 10:00, has been rejected, so a good run at 09:30 has drifted. It was never
// billed.
pub fn with_rejected_reference(scene: fn(TestClient, TestClient, Int)) {
  between_passes((otto, ann, id) => {
    _ = reject(otto, 2)
    _ = run_at(otto, id, "09:30")
    scene(otto, ann, id)
  })
}

// Reference 2, at 10:00, has failed, so a good run at 09:30 has drifted.
pub fn with_failed_reference(scene: fn(TestClient, TestClient, Int)) {
  with_order((otto, ann, id) => {
    _ = reference_at(otto, "09:00")
    _ = run_at(otto, id, "09:30")
    _ = reference_at(otto, "10:00", lift: "0.55")
    scene(otto, ann, id)
  })
}
