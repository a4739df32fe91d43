// Where an owner gets their post.
import unicode

// Without the letter, the end of a pasted frontage such as 1,200 could pass for an address.
pub type PostalAddress = Text
  where it.char_count() <= 200 and is_line_with_letter(it),
    "Enter a postal address on one line, with a letter and up to 200 characters."

pub fn is_line_with_letter(text: Str) -> Bool {
  var has_letter = false
  for char in text.chars {
    if char is '\n'..='\r' | '\u{85}' | '\u{2028}' | '\u{2029}' { return false }
    if unicode.is_letter(char) { has_letter = true }
  }

  has_letter
}

test "a postal address is one line of up to 200 characters, with a letter" {
  for text in ["PO Box 7, Ash", "東京 1-2", "é".repeat(200)] {
    expect PostalAddress.of(text) is not none
  }

  for text in ["", " ", "200", "12-3 #4", "é".repeat(201), "Box 7\nAsh", "Box 7\u{2028}Ash"] {
    expect PostalAddress.of(text) is none
  }
}
