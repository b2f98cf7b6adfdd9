// The list of the work that's left.
import ../main { with_server }
import ./support/replies { outline }
import ./support/requests { add_account, line, open_tunnel, place_order, reference_at, run_at }
import ./support/setups { with_order }

with main

test "what remains is grouped by configuration, across lines and orders" {
  with_server(() => {
    (otto, ann) = (open_tunnel(), add_account("ann", :aerodynamicist))
    bo = add_account("bo", :aerodynamicist)
    lines = [line("flaps", 60, 0, 0), line("clean", 50, 0, 2), line("flaps", 9, 0, 0)]
    id = place_order(ann, lines).int_at("id")
    _ = place_order(bo, [line("clean", 50, 0, 0)])

    expect outline(otto.get("/remaining")) == "clean: 2 3 5; flaps: 4 1"
    expect outline(otto.get("/remaining?order_id={id}")) == "clean: 2 3; flaps: 4 1"
    expect outline(bo.get("/remaining")) == "clean: 5"
    expect bo.get("/remaining?order_id={id}").status() == 404

    first = otto.get("/remaining?limit=4")
    expect outline(first) == "clean: 2 3 5; flaps: 4"
    expect outline(otto.get("/remaining?after={first.text_at("next")}")) == "flaps: 1"
  })
}

test "a point that the tunnel tried and didn't deliver remains as a free repeat" {
  with_order((otto, ann, id) => {
    _ = reference_at(otto, "09:10")
    _ = run_at(otto, id, "09:11", ["0", "2.2"])
    expect outline(ann.get("/remaining")) == "clean: 2* 3"
    _ = reference_at(otto, "09:20", lift: "0.52")
    expect outline(ann.get("/remaining")) == "clean: 1* 2* 3"

    _ = reference_at(otto, "09:30")
    _ = run_at(otto, id, "09:31")
    expect outline(ann.get("/remaining")) == ""
  })
}
