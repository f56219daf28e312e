import codec

fn secret_of(letter: Str) -> Secret { Secret.of(letter.repeat(32)) else panic("it's long enough") }

test "words come back unchanged, and only with the secret" (words: Text) {
  encrypted = secret_of("s").encrypt(words)
  expect secret_of("s").decrypt(encrypted) == words
  expect secret_of("t").decrypt(encrypted) is none
}

test "the same words never look the same twice" {
  (first, second) = (secret_of("s").encrypt("Saturday?"), secret_of("s").encrypt("Saturday?"))
  expect first.bytes[..9] != second.bytes[..9] and first.bytes[9..] != second.bytes[9..]
}

// Another implementation of RFC 8439 made this. If the test fails, saved messages can't be read.
test "words that were saved earlier can be read, unless they've been altered" {
  hex = "6503b354377481b4f4a169400e07f63903315af6870a58601b0460256b108cf1609ee85f"
  var saved = Encrypted { nonce: [7; 12], bytes: codec.from_hex(hex) else panic("it's hex") }
  expect secret_of("s").decrypt(saved) == "Ring me on +15559003"

  saved.bytes[each(0..36)] ^= 1
  expect secret_of("s").decrypt(saved) is none
}
