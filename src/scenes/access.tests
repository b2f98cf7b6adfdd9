// Who may call each route, and what one aerodynamicist can learn of another's orders.
import server/access_test { Customer }
import server/scenarios { anonymous }
import server/two_worlds
import ../main { with_server }
import ./support/requests {
  add_account, admin, after_nine, line, open_tunnel, place_order, reference_at, reject, run_at,
  withdraw_reference, withdraw_run,
}

with main

// Each aerodynamicist has two orders, and one has a point that's accepted and one to be repeated.
fn set_up_customer(name: Str) -> Customer {
  (member, otto) = (add_account(name, :aerodynamicist), open_tunnel())
  ids = [0, 1].map(_ => place_order(member, [line("clean", 50, 0, 4)]).int_at("id"))
  minute = ids[0] * 10
  for at in [minute, minute + 5] { _ = reference_at(otto, after_nine(at)) }
  _ = run_at(otto, ids[0], after_nine(minute + 1), ["0", "2.2"])
  _ = run_at(otto, ids[0], after_nine(minute + 2), ["4"])
  _ = reject(otto, reference_at(otto, after_nine(minute + 6)).int_at("id"))
  _ = withdraw_reference(otto, reference_at(otto, after_nine(minute + 7)).int_at("id"))
  misfiled = run_at(otto, ids[1], after_nine(minute + 3), ["0"]).int_at("id")
  _ = withdraw_run(otto, ids[1], misfiled, "It wasn't {name}'s.")

  Customer {
    people: [member],
    staff: [admin(), otto],
    staff_only: [
      "POST /accounts/*",
      "POST /standards",
      "POST /references/*",
      "POST /orders/:id/runs/*",
    ],
  }
}

test "each route keeps aerodynamicists apart" {
  set_time_limit(5m)
  access_test.run(with_server, set_up_customer, [
    :shared_reply("GET /standards"),
    :shared_reply("GET /references"),
    :shared_input("GET /accounts/:id", "id"),  // Everyone may look up the staff.
  ])
}

// Ids are handed out in order, so a new order's id shows how many came before it (NOTES.md).
test "an aerodynamicist can't tell that another has an order, until they place one" {
  set_time_limit(5m)
  two_worlds.run(
    with_server,
    worlds => {
      (otto, ann) = (open_tunnel(), add_account("ann", :aerodynamicist))
      bo = add_account("bo", :aerodynamicist)
      own = place_order(bo, [line("clean", 50, 0, 4)]).int_at("id")
      for time in ["09:10", "09:20"] { _ = reference_at(otto, time) }
      _ = run_at(otto, own, "09:11", ["0", "2.2"])

      _ = worlds.secretly(owner: ann, outsiders: [bo, anonymous()], () => {
        placed = place_order(ann, [line("clean", 50, 0, 4), line("canard", 70, 0, 0)])
        _ = run_at(otto, placed.int_at("id"), "09:12", ["0", "2", "4.2"])
        placed
      })

      worlds.also_get(["/orders?limit=1", "/remaining?limit=1", "/remaining?order_id={own + 1}"])
    },
    except: ["POST /orders"],
  )
}

test "placing an order tells an aerodynamicist nothing of what's in another's" {
  set_time_limit(5m)
  two_worlds.run(with_server, worlds => {
    (ann, bo) = (add_account("ann", :aerodynamicist), add_account("bo", :aerodynamicist))
    _ = worlds.secretly_either(
      owner: ann,
      outsiders: [bo],
      () => place_order(ann, [line("clean", 50, 0, 4)]),
      () => place_order(ann, [line("canard", 70, 6, 10)], speed: "0.2"),
    )
    expect place_order(bo, [line("clean", 50, 0, 4)]).status() == 201
  })
}
