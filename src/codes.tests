test "codes differ, and have 16 letters and digits with no look-alikes" {
  codes = List.filled_by(300, _ => new_code().replace("-", ""))
  expect Set.of(codes).size == 300 and codes.all(code => code.size == 16)
  used = Set.of(codes.flat_map(code => code.bytes.map(byte => byte)))
  expect used.size == 16
  for byte in used {
    expect byte is 'A'..='Z' | '0'..='9' and not "0OQD1IL2Z5S6G8BUV".has(byte)
  }
}

test "case, spaces and hyphens don't matter in a code, but each letter and digit does" {
  printed = hash("K7PM-3X9A")
  for typed in ["k7pm3x9a", " K7 pm\t3x9A\n", "K-7-P-M--3X9A", "K7PM\u{2013}3X\u{a0}9A"] {
    expect hash(typed) == printed
  }

  for typed in ["", "K7PM-3X9", "K7PM-3X9AA", "K7PM-3X9C", "7KPM-3X9A"] {
    expect hash(typed) != printed
  }
}
