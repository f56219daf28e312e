// The cipher here is a fake. test/largest.py runs the real one.
import keys { FakeKeys }

with Keys, KeyChecks = FakeKeys.new()

fn cipher_of(letter: Str) -> Cipher {
  (Secret.of(letter.repeat(32)) else panic("it's long enough")).cipher()
}

test "words come back unchanged, and only with the secret" (words: Text) {
  encrypted = cipher_of("s").encrypt(words)
  expect cipher_of("s").decrypt(encrypted) == words
  expect cipher_of("t").decrypt(encrypted) is none
}

test "the same words never look the same twice" {
  cipher = cipher_of("s")
  expect cipher.encrypt("Saturday?").text != cipher.encrypt("Saturday?").text
}
