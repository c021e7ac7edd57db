// Phone numbers and carriers. Each has just one spelling, so equal ones can't look different.

// A number in the international form (E.164), which has up to 15 digits.
pub type Number = Int where 1 <= it <= 999_999_999_999_999

pub fn parse_number(text: Str) -> Number? {
  digits = try text.strip_prefix("+")
  if digits.starts_with("0") { return none }
  Number.of(try digits.parse_digits(10))
}

pub fn format_number(number: Number) -> Text { "+{number}" }

// A carrier's name is also the name of its files, and the start of the names of its cases.
pub type Carrier = Text
  where is_carrier_name(it), "must be lower-case letters, digits, - or _, and fit in a file's name"

const max_file_name_bytes = 255

fn is_carrier_name(text: Str) -> Bool {
  1 <= text.size <= max_file_name_bytes - ".csv".size
    and text.bytes.all(byte => byte is 'a'..='z' | '0'..='9' | '-' | '_')
}

test "a number reads back as it was written" (number: Number) {
  expect parse_number(format_number(number)) == number
}

test "other spellings aren't numbers" {
  text = each("", "+", "4930123", "+030123", "+49 30", "+-49", "++49", "+1234567890123456")
  expect parse_number(text) is none
}
