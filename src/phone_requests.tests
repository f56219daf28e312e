// Which words are refused.

// These two lists are README.md's.
fn is_forbidden(code: Int) -> Bool {
  code is 0x00..=0x08 | 0x0A..=0x1F | 0x7F..=0x9F | 0x2028..=0x2029 | 0x10FE80..=0x10FEFF
}

fn shows_nothing(code: Int) -> Bool {
  code is 0x09 | 0x20 | 0xA0 | 0x061C | 0x1680 | 0x2000..=0x200F | 0x202A..=0x202F | 0x205F..=0x2060
    | 0x2066..=0x2069 | 0x3000 | 0xFEFF
}

fn words_passed_on(line: Str) -> Text? {
  match parse(line) catch :bad { return none } {
    :calls(:say(words)) => words
    :messages(:text(_, words)) => words
    else => panic("it has no words")
  }
}

test "every character is passed on unchanged, apart from those that README.md lists" {
  set_time_limit(120s)
  start = each("SAY ", "TEXT +15550100 ")
  for code in 0..=0x10FFFF {
    char = Char.of(u32(code)) else continue
    for (words, is_refused) in [
      ("a{char}b", is_forbidden(code)),
      ("{char} {char}", is_forbidden(code) or shows_nothing(code)),
    ] {
      expect words_passed_on(start + words) == if is_refused { none } else { some(words) }
    }
  }
}
