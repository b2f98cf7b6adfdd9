// A number as the tunnel's data system wrote it, which may have more places than are shown.
import decimal { Unbounded }
import format
import json { Json }
import server/row_ids

const max_places = 350
pub const max_value = 1_000_000_000

// `floor` and `ceiling` are the number that was sent, rounded down and up. Tolerances and limits
// have no more places than D, so those two say exactly which side of one the number is on.
pub type Measurement<D: Decimal> {
  pub readonly floor: D,
  pub readonly rounded: D,
  pub readonly ceiling: D,
  sent: Unbounded,
}
  claim @floor.units <= @rounded.units <= @ceiling.units <= @floor.units + 1
  claim is_in_range(@floor) and is_in_range(@ceiling)

fn is_in_range<D: Decimal>(value: D) -> Bool {
  max_units = max_value * 10.pow(D.places)
  -max_units <= value.units <= max_units
}

// Whether it was at most `margin` from `target`, before it was rounded.
pub fn Measurement.is_near(self, target: D, margin: D) -> Bool {
  target - margin <= @floor and @ceiling <= target + margin
}

table Refusal     | reason: Str {
  not_a_number    | "must be a number"
  out_of_range    | "must be -1000000000 to 1000000000"
  too_many_places | "must have at most 350 digits after the point"
}

// Rounds to the nearest, and a half away from zero.
fn parse<D: Decimal>(text: Str) -> Measurement<D> {
  sent = Unbounded.read(text) else fail Refusal.not_a_number
  (whole_digits, places) = sent.size()
  if whole_digits > 10 { fail Refusal.out_of_range }
  if places > max_places { fail Refusal.too_many_places }

  written = decimal.split(text) else fail Refusal.not_a_number
  (digits, scale) = written.significant()
  in_full = (digits + "0".repeat(max(scale + D.places, 0))).pad_start(places + 1, '0')
  cut = in_full.size - max(places - D.places, 0)
  (kept, dropped) = (in_full[..cut], in_full[cut..])

  // These leave out the sign.
  lower = kept.to_int() else panic("ten digits and a few places fit an Int")
  upper = if dropped.is_empty() { lower } else { lower + 1 }
  nearest = if dropped >= "5" { upper } else { lower }
  if not is_in_range(D.units(upper)) { fail Refusal.out_of_range }

  (floor, rounded, ceiling) = if written.is_negative {
    (-upper, -nearest, -lower)
  } else {
    (lower, nearest, upper)
  }

  Measurement { floor: D.units(floor), rounded: D.units(rounded), ceiling: D.units(ceiling), sent }
}

// A row keeps every digit, so the database's rules check what was really measured.
pub Measurement<D: Decimal> is Shown, FromText {
  fn text(self) -> Text { @sent.text() }
  fn read(text: Str) -> Measurement<D>? {
    parse<D>(text) catch _ { none }
  }
}

// A request may have every digit, and a reply has the rounded value.
pub Measurement<D: Decimal> is Json {
  fn put_to(self, edit out: json.Out, _: format.Levels) { out.put_units(@rounded.units, D.places) }

  fn get_from<I: format.Reader of json.In>(edit input: I, _: format.Levels) -> Measurement<D>? {
    if input.is_null() { return input.read_or_unfit(none, "is null") }

    // A number may be in quotes, as any Decimal may.
    source = try input.json(value => json.unquote(value) else Text(value))
    number = try input.read_or_unfit(json.Number.of(source), Refusal.not_a_number.reason)
    parse<D>(number.source) catch refusal { input.read_or_unfit(none, refusal.reason) }
  }
}

// In a reply it's a number, so it needs no row's id beside it, as text would.
pub Measurement<D: Decimal + row_ids.Searchable> is row_ids.Searchable { skip sent }
