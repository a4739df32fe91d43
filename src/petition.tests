test "no kind of space, or character that can't be seen, makes another address" {
  for code in 0..0x1_0000 {
    char = Char.of(code) else continue
    if char.is_space() {
      expect address_key("{char}1{char}{char}Elm{char}") == address_key("1 Elm")
    } else if unicode.is_default_ignorable(char) {
      expect address_key("{char}1 {char} E{char}lm") == address_key("1 Elm")
    }
  }
}

test "addresses that read differently are different lots" {
  addresses = ["1 12th St", "11 2th St", "1 12th St.", "1A 12th St", "1 Peña Rd", "1 Pena Rd"]
  expect Set.of(addresses.map(address => address_key(address))).size == addresses.size
}
