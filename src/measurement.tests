import big { Integer }

type Thousandths = Decimal(3)
type Millionths = Decimal(6)

// What a reply would show for this JSON, or why it's refused.
fn shown<D: Decimal>(sent: Str) -> Text {
  json.encode(json.decode<Measurement<D>>(sent)) catch e { "{e}" }
}

test "a value is rounded once, to the nearest, and a half goes away from zero" {
  for (sent, rounded) in [
    ("50.12345678901234", "50.123"),
    ("0.30000000000000004", "0.300"),
    ("50.0005", "50.001"),
    ("-0.0125", "-0.013"),
    ("0.0204999", "0.020"),
    ("0.00049999999999999999999999999", "0.000"),
    ("-9.9995", "-10.000"),
    ("5.00123456e1", "50.012"),
    ("5E-4", "0.001"),
    ("5e-5", "0.000"),
    ("1.2e+3", "1200.000"),
  ] {
    expect shown<Thousandths>(sent) == rounded
  }

  expect shown<Millionths>("1e-05") == "0.000010"
  expect shown<Millionths>("-0.2000025") == "-0.200003"
}

test "a value that rounds to zero has no minus sign" {
  expect shown<Thousandths>(each("-0", "-0.0", "-0.0004", "-1.2246467991473532e-16")) == "0.000"
}

test "a value may need 350 places, however it's written" {
  zeros = "0".repeat(349)
  for sent in ["1e-350", "0.{zeros}1", "0.{zeros}1000", "1000e-353", "0e-99999999999999999999"] {
    expect shown<Millionths>(sent) == "0.000000"
  }

  for sent in ["1e-351", "1.5e-350", "-7.{zeros}01", "1e-99999999999999999999"] {
    expect shown<Millionths>(sent) == "must have at most 350 digits after the point"
  }
}

test "a value may be up to a billion, before it's rounded" {
  expect shown<Millionths>("-1e9") == "-1000000000.000000"
  expect shown<Millionths>("999999999.{"9".repeat(350)}") == "1000000000.000000"

  barely = "1000000000.{"0".repeat(349)}1"
  for sent in [barely, "-{barely}", "9999999999.9999999", "1e10", "1e99999999999999999999"] {
    expect shown<Millionths>(sent) == "must be -1000000000 to 1000000000"
  }
}

test "whatever was read as a Decimal is read as the same value" {
  zeros = "0".repeat(1_400)
  for sent in [
    "0.5{zeros}",
    "5{zeros}e-1401",
    "0.{zeros}5e1400",
    "5e-00000000000000000000000001",
    "0e99999999999999999999999",
    `"-0.5"`,
    `"\u0031000000000.000000"`,
  ] {
    expect shown<Millionths>(sent) == json.encode(json.decode<Millionths>(sent))
  }
}

test "anything but a number is refused" {
  expect shown<Millionths>("null") == "is null"
  for sent in ["true", "[1]", "\{}", `""`, `"NaN"`, `"+1"`, `".5"`, `"01"`, `"1 "`] {
    expect shown<Millionths>(sent) == "must be a number"
  }
}

// These are the digits that decide a rounding, so that halves and carries are common.
table Digit | text: Str {
  zero      | "0"
  one       | "1"
  four      | "4"
  five      | "5"
  nine      | "9"
}

type Exponent = Int where -400 <= it <= 20

// Divides whole numbers, and shares nothing with the code that cuts the text.
fn expect_exact<D: Decimal>(sign: Str, whole: u32, fraction: Str, exponent: Exponent) {
  sent = "{sign}{whole}{if fraction.is_empty() { "" } else { "." }}{fraction}e{exponent}"
  ten = Integer.from_int(10)
  digits = Integer.parse_decimal("{sign}{whole}{fraction}") else panic("they're digits")
  numerator = digits.mul(ten.pow(max(exponent, 0)))
  denominator = ten.pow(fraction.size + max(-exponent, 0))

  (floor, rounded, ceiling, in_full) = (
    in_units(numerator, denominator, D.places, :floor),
    in_units(numerator, denominator, D.places, :half_up),
    in_units(numerator, denominator, D.places, :ceiling),
    in_units(numerator, denominator, 350, :floor),
  )
  is_allowed = in_full == in_units(numerator, denominator, 350, :ceiling)
    and numerator.abs().compare(denominator.mul_int(1_000_000_000)) <= 0

  found = json.try_decode<Measurement<D>>(sent)
  expect (found is not none) == is_allowed
  some(value) = found else return
  expect [value.floor, value.rounded, value.ceiling].map(each => Integer.from_int(each.units))
    == [floor, rounded, ceiling]

  // It's saved as its text.
  expect Unbounded.read(value.text()) == Unbounded.read(sent)
  expect Measurement<D>.read(value.text()) == value
}

fn in_units(numerator: Integer, denominator: Integer, places: Size, rounding: Round) -> Integer {
  numerator.mul(Integer.from_int(10).pow(places)).div_rounded(denominator, rounding)
    else panic("a power of ten isn't zero")
}

test "any number is refused or rounded as exact arithmetic says" (
  is_negative: Bool,
  whole: u32,
  digits: List<Digit>,
  exponent: Exponent?,
) {
  sign = if is_negative { "-" } else { "" }
  fraction = digits.map(digit => digit.text).join("")
  expect_exact<Thousandths>(sign, whole, fraction, exponent else 0)
  expect_exact<Millionths>(sign, whole, fraction, exponent else 0)
}

test "every way to end a number near its last place is rounded as exact arithmetic says" {
  fraction = "{each(Digit.all).text}{each(Digit.all).text}{each(Digit.all).text}"
  for sign in ["", "-"] {
    for exponent in -8..=1 {
      expect_exact<Thousandths>(sign, 9, fraction, exponent)
      expect_exact<Millionths>(sign, 0, fraction, exponent)
    }
  }
}
