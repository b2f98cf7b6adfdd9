// Placing an order, and reading it back.
import ../main { with_server }
import ./support/requests { add_account, line, place_order }

with main

test "an order keeps its lines, and has one point for each that they ask for" {
  with_server(() => {
    ann = add_account("ann", :aerodynamicist)
    id = place_order(ann, [line("clean", 50, 0, 4), line("clean", 50, 2, 4, "1")]).int_at("id")
    expect ann.get("/orders/{id}").json_at("lines.1.sweep.step") == "1.000"

    points = ann.get("/orders/{id}/points")
    expect points.int_at("items.size") == 4
    expect points.json_at("items.3.target")
      == `{"configuration":"clean","speed":50.000,"angle":3.000}`
  })
}

test "an order with a bad line, or too many points, is refused whole" {
  with_server(() => {
    ann = add_account("ann", :aerodynamicist)
    for bad in [
      line("clean", 50, 4, 0),
      line("clean", 50, 0, 5),
      line("clean", 50, 0, 4, "0"),
      line("clean", -1, 0, 4),
      line("Clean", 50, 0, 4),
      line("clean", 50, -360, 360, "0.001"),
    ] {
      expect place_order(ann, [line("flaps", 50, 0, 4), copy bad]).status() == 400
    }

    expect place_order(ann, []).status() == 400
    expect ann.get("/orders").int_at("items.size") == 0
  })
}

test "only aerodynamicists order, and only staff see other people's orders" {
  with_server(() => {
    (ann, bo) = (add_account("ann", :aerodynamicist), add_account("bo", :aerodynamicist))
    otto = add_account("otto", :operator)
    expect place_order(otto, [line("clean", 50, 0, 4)]).status() == 403

    id = place_order(ann, [line("clean", 50, 0, 4)]).int_at("id")
    expect otto.get("/orders/{id}/points").int_at("items.size") == 3
    expect bo.get("/orders").int_at("items.size") == 0
    expect bo.get("/orders/{id}").status() == 404 and bo.get("/orders/{id}/points").status() == 404
  })
}
