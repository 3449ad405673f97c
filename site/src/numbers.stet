// Decimal numbers as people write them, kept exact.
import ./ropes { Value, max_value }

pub const max_places = 9

pub type Places = Int where 0 <= it <= max_places

// 1.25 has the digits 125 and two places.
pub data Written { digits: Value, places: Places }

pub type Misread = not_a_number | unclear_comma | too_many_decimals | too_many_digits

// Reads a number such as 172, -0.5 or $1,200.
pub fn read(text: Str) -> Written {
  plain = text.replace("−", "-")
  is_negative = plain.starts_with("-")
  unsigned = plain.strip_prefix("-") else plain.strip_prefix("+") else plain[..]
  (grouped, after_point) = without_symbol(unsigned).cut('.')
  (whole, fraction) = (grouped.replace(",", ""), after_point else "")
  if not is_digits(whole + fraction) { fail Misread.not_a_number }
  if not is_in_thousands(grouped) { fail Misread.unclear_comma }

  decimals = without_last_zeros(fraction)
  places = Places.of(decimals.size) else fail Misread.too_many_decimals
  size = "0{whole}{decimals}".to_int() else fail Misread.too_many_digits
  digits = Value.of(if is_negative { -size } else { size }) else fail Misread.too_many_digits
  Written { digits, places }
}

pub fn try_read(text: Str) -> Written? {
  read(text) catch _ { return none }
}

pub fn is_number(text: Str) -> Bool { try_read(text) is not none }

fn without_symbol(text: Str) -> Str {
  for currency in ["$", "€", "£"] {
    if text.strip_prefix(currency) is some(rest) { return rest }
  }

  text.strip_suffix("%") else text
}

fn is_digits(text: Str) -> Bool {
  not text.is_empty() and text.bytes.all(byte => byte.is_digit())
}

// A comma anywhere else, as in 1,5 or 0,125, is likely to be meant as a decimal point.
fn is_in_thousands(whole: Str) -> Bool {
  (first, some(rest)) = whole.cut(',') else return true
  1 <= first.size <= 3 and first[0] != '0' and rest.split(',').all(group => group.size == 3)
}

fn without_last_zeros(digits: Str) -> Str {
  var kept = digits
  while kept.strip_suffix("0") is some(shorter) { kept = shorter }
  kept
}

// The number as a count of the given decimal place, unless that loses a digit or doesn't fit.
pub fn Written.in_places(self, places: Places) -> Value? {
  spec exact = @digits * 10.power(max(places - @places, 0))
  claim (result is not none) == (places >= @places and exact.abs() <= max_value)
  claim if result is some(value) { value == exact }

  if places < @places { return none }
  Value.of(try Int(@digits).checked_mul(10.pow(places - @places)))
}

// The number as a count of the finest decimal place, which is the same however it's written.
pub fn Written.billionths(self) -> i128 {
  claim result == @digits * 10.power(max_places - @places)

  i128(@digits) * billionths_in(@places)
}

table billionths_in(places: Places) -> i128 {
  0 => 1_000_000_000
  1 => 100_000_000
  2 => 10_000_000
  3 => 1_000_000
  4 => 100_000
  5 => 10_000
  6 => 1_000
  7 => 100
  8 => 10
  9 => 1
}

// The same number as a count of the given decimal place, unless that loses a digit or doesn't fit.
pub fn from_billionths(billionths: i128, places: Places) -> Value? {
  claim every value: Value {
    (result == value) == (Written { digits: value, places }.billionths() == billionths)
  }

  if billionths % billionths_in(places) != 0 { return none }
  Value.of(billionths / billionths_in(places))
}

// Writes 120050 with two places as 1,200.50.
pub fn write(digits: Int, places: Int) -> Text {
  one = 10.pow(places)
  whole = "{if digits < 0 { "−" } else { "" }}{(digits.abs() / one).with_commas()}"
  if places == 0 { whole } else { "{whole}.{(digits.abs() % one).zero_pad(places)}" }
}

// The same for a field or a spreadsheet, which want no commas and an ordinary minus sign.
pub fn write_plain(digits: Int, places: Int) -> Text {
  write(digits, places).replace(",", "").replace("−", "-")
}
