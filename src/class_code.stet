// The code that lets a parent join a class, such as K7QM-2X9D-HT4B.
import sha256

// These leave out 0, 1, I and O, which are easily mistaken when a code is copied by hand.
const symbols = "23456789ABCDEFGHJKLMNPQRSTUVWXYZ"
const length = 12
const group_size = 4

// Makes a code from something that can't be guessed.
pub fn from_secret(secret: Str) -> Text {
  digest = sha256.sha256(secret)
  grouped(digest[..length].map(byte => symbols[Int(byte) % symbols.size]))
}

// Writes what someone typed as a code is saved, whatever its case, spaces and hyphens.
pub fn tidy(typed: Str) -> Text {
  grouped(typed.upper_ascii().bytes.filter(byte => byte is '0'..='9' | 'A'..='Z'))
}

fn grouped(letters: [u8]) -> Text {
  var code = ""
  for i, letter in letters {
    if i > 0 and i % group_size == 0 { code.add("-") }
    code.push_char(Char(letter))
  }

  code
}

expect tidy(" k7qm 2x9d-ht4b ") == "K7QM-2X9D-HT4B"

test "a code is already tidy" (secret: Text) {
  code = from_secret(secret)
  expect code.size == 14 and tidy(code) == code
}
