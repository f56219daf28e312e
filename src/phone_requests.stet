// How a phone's requests are written, and which words SAY and TEXT pass on.
import ./calls { CallRequest }
import ./messages { MessageRequest, Words }
import ./refusal { Refusal }
import ./wire

const max_id_size = 18

// A request about calls is carried out at once, and one about messages may have to wait.
pub type Request = calls(CallRequest) | messages(MessageRequest)

pub fn parse(bytes: [u8]) -> Request {
  claim if succeeds and result is :calls(:say(words)) { stays_on_its_line(words) }
  claim if succeeds and result is :messages(:text(_, words)) { stays_on_its_line(words) }

  // Words from a terminal that's set to another encoding are a slip, and not another protocol.
  has_words = bytes.starts_with("SAY ") or bytes.starts_with("TEXT ")
  line = if has_words { bytes.utf8() else fail Refusal.bad } else { wire.decode(bytes) }
  if line.strip_prefix("SAY ") is some(words) { return :calls(:say(speech(words))) }
  if line.strip_prefix("TEXT ") is some(arguments) {
    (number, rest) = arguments.cut(' ')
    words = Words.of(speech(rest else fail Refusal.bad)) else fail Refusal.bad
    return :messages(:text(wire.stand_in(number), words))
  }

  match line.words().list() {
    ["LINES"] => :calls(:lines)
    ["INBOX"] => :messages(:inbox)
    ["DIAL", number] => :calls(:dial(wire.stand_in(number)))
    ["ANSWER", number] => :calls(:answer(wire.stand_in(number)))
    ["HANGUP"] => :calls(:hang_up(none))
    ["HANGUP", number] => :calls(:hang_up(wire.stand_in(number)))
    ["CLEAR", id] if id.size <= max_id_size => {
      :messages(:clear(id.parse_digits(10) else fail Refusal.bad))
    }
    ["LINES" | "INBOX" | "DIAL" | "ANSWER" | "SAY" | "HANGUP" | "TEXT" | "CLEAR", ..] =>
      fail Refusal.bad
    else => fail Refusal.unknown
  }
}

// These have no line break, and no control character but the tab, such as one that moves a cursor.
spec fn stays_on_its_line(words: Str) -> Bool {
  every c in words.chars {
    Int(c) is not 0x00..=0x08 | 0x0A..=0x1F | 0x7F..=0x9F | 0x2028 | 0x2029
  }
}

// With a control character, such as CR, words could pass for a notice from the relay.
fn speech(words: Str) -> Str {
  if words.chars.any(c => c.is_unsafe_to_print() and not is_tab_or_mark(c)) { fail Refusal.bad }
  if words.chars.all(c => is_tab_or_mark(c) or "{c}".is_blank()) { fail Refusal.bad }
  words
}

// A mark of direction can reorder only what follows it on its line, and words always come last.
fn is_tab_or_mark(c: Char) -> Bool {
  Int(c) is 0x09 | 0x061C | 0x200E | 0x200F | 0x202A..=0x202E | 0x2066..=0x2069
}
