// The words that requests are made of. Each has one spelling, which is checked where it's read.

// A number in the pool.
pub type StandIn = Text where is_phone_number(it)

// What a person or an animal is called. It has no digits, so it can't give away a number.
pub type Name = Text where is_name(it)

fn is_name(text: Str) -> Bool {
  1 <= text.size <= 64 and text.bytes.all(c => c is 'a'..='z' | '-')
}

// Whether this is a number in international form (E.164), such as +15550100.
pub fn is_phone_number(text: Str) -> Bool {
  digits = text.strip_prefix("+") else return false
  7 <= digits.size <= 15 and digits[0] != '0' and digits.bytes.all(c => c.is_digit())
}

expect is_phone_number("+1555010") and is_phone_number("+123456789012345")
expect not is_phone_number(each("", "+", "15550100", "+05550100", "+155501", "+1555-0100"))
expect not is_phone_number("+1234567890123456")
