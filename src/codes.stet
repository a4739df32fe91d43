// The codes that are printed on notices, with which an owner claims a lot.
import sha256
import unicode

// There are 16, so each of a code's 16 characters has four random bits. That's too many to guess,
// so tries need no limit.
const alphabet = "ACEHJKMPRTWX3479"

pub type Hash = [u8; 32]

// Returns a code such as "K7PM-3X9A-HT4C-WRJE".
pub fn new_code() -> Text {
  var code = ""
  for i, byte in Random.bytes(16) {
    if i > 0 and i % 4 == 0 { code.push('-') }
    code.push(alphabet[byte % 16])
  }

  code
}

// Case, spaces and hyphens don't matter, including those that a phone's keyboard puts in.
pub fn hash(typed: Str) -> Hash {
  var bare = ""
  for char in typed.chars {
    is_hyphen = char is '-' | '\u{2010}'..='\u{2015}' | '\u{2212}'
    if is_hyphen or char.is_space() or unicode.is_default_ignorable(char) { continue }
    bare.push_char(char)
  }

  sha256.sha256(bare.upper_ascii())
}
