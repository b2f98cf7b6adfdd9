// What the scenes read from the server, mostly as short text that a test can compare at a glance.
import json
import server/scenarios { Reply, TestClient }
import ./requests { admin }

// ## Any reply

// These fields of each item in one of a reply's lists, with spaces between them.
pub fn rows(reply: Reply, list: Str, fields: [Str]) -> List<Text> {
  List.filled_by(Size(reply.int_at("{list}.size")), at => {
    fields.map(field => reply.json_at("{list}.{at}.{field}")).join(" ").replace(`"`, "")
  })
}

// One field of each item in a page, with spaces between them.
pub fn column(page: Reply, field: Str) -> Text { rows(page, "items", [field]).join(" ") }

// A repeat has to have the first reply's status and body.
pub fn whole(reply: Reply) -> Text { "{reply.status()} {reply.body}" }

// The time in a reply, at this path.
pub fn time_at(reply: Reply, path: Str) -> Moment { json.decode<Moment>(reply.json_at(path)) }

// The ids in a list, when it's read one item at a time.
pub fn ids_by_page(client: TestClient, path: Str) -> List<Int> {
  var page = client.get("{path}?limit=1"), ids = [page.int_at("items.0.id")].list()
  while page.contains(`"next":"`) {
    page = client.get("{path}?limit=1&after={page.text_at("next")}")
    ids.push(page.int_at("items.0.id"))
  }

  ids
}

// ## Refusals

// The field that a 400 names.
pub fn refused_field(reply: Reply) -> Text {
  expect reply.status() == 400
  reply.text_at("field")
}

pub fn expect_already_withdrawn(reply: Reply) {
  expect reply.status() == 409 and reply.text_at("code") == "already_withdrawn"
}

// ## Uploads

// The id of the standard that judged a reference, and its verdict.
pub fn judgment(reference: Reply) -> (Int, Bool) {
  (reference.int_at("standard_id"), reference.json_at("has_passed") == "true")
}

pub fn outcomes(run: Reply) -> List<Text> {
  expect run.status() == 201
  rows(run, "readings", ["point_id", "fit"])
}

pub const no_changes: Str = `{"accepted":[],"reopened":[],"credited":[]}`

// ## How an order stands

pub fn statuses(client: TestClient, order: Int) -> Text {
  column(client.get("/orders/{order}/points"), "status")
}

// The point, speed, angle and coefficients of each of an order's results.
pub fn results(client: TestClient, order: Int) -> List<Text> {
  fields = ["point_id", "speed", "angle", "loads.lift", "loads.drag", "loads.moment"]
  rows(client.get("/orders/{order}/results"), "items", fields)
}

// The total, the quote and the number of free repeats that are owed.
pub fn bill(client: TestClient, order: Int) -> Text {
  reply = client.get("/orders/{order}/bill")
  "{reply.json_at("total")} of {reply.json_at("quote")}, {reply.int_at("free_repeats_owed")} free"
}

// The point of each of a bill's charges and credits.
pub fn entries(client: TestClient, order: Int) -> Text {
  reply = client.get("/orders/{order}/bill")
  (charged, credited) = (rows(reply, "charges", ["point_id"]), rows(reply, "credits", ["point_id"]))
  "charged {charged.join(" ")}; credited {credited.join(" ")}"
}

// A page of remaining work, as in "clean: 1 2*; flaps: 3". A star marks a free repeat.
pub fn outline(page: Reply) -> Text {
  groups = List.filled_by(Size(page.int_at("configurations.size")), at => {
    group = "configurations.{at}"
    points = List.filled_by(Size(page.int_at("{group}.points.size")), index => {
      point = "{group}.points.{index}"
      mark = if page.text_at("{point}.work") == "free_repeat" { "*" } else { "" }
      "{page.int_at("{point}.id")}{mark}"
    })

    "{page.text_at("{group}.configuration")}: {points.join(" ")}"
  })

  groups.join("; ")
}

pub fn all_that_is_stored(order: Int) -> List<Text> {
  ["/references", "/orders/{order}/runs", "/orders/{order}/bill"].map(
    path => admin().get(path).body
  )
}
