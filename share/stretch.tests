// Reads a road such as "100+ 50 25+", where a plus marks a signed lot.
fn road(text: Str) -> List<Parcel> {
  text.words().list().map(word => Parcel {
    frontage: Feet.read(word.strip_suffix("+") else word) else panic("not a frontage"),
    is_signed: word.ends_with("+"),
  })
}

// Returns the numbers of the first and last lots, counting from 1.
fn ends(text: Str, share: Share) -> (Int, Int)? {
  longest(road(text), share).map(found => (found.from + 1, found.to))
}

test "nothing qualifies without a signature" {
  expect ends(each("", "100", "100 50"), each(0.01, 60, 100)) is none
}

test "part of a road qualifies when the whole doesn't" {
  expect longest(road("400 100+ 80 120+ 500"), 60)
    == Stretch { from: 1, to: 4, frontage: 300, signed: 220 }
}

test "a stretch that falls short can qualify again further on" {
  expect ends("100+ 200 300+", 60) == (1, 3)
}

test "the longest is measured in feet, and not in lots" {
  expect ends("50+ 50+ 50+ 900 200+", 75) == (5, 5)
}

test "exactly the share is enough, and a hundredth of a foot less isn't" {
  expect ends("60+ 40", 60) == (1, 2)
  expect ends("59.99+ 40", 60) == (1, 1)
  expect ends("200+ 100", 66.66) == (1, 2)
  expect ends("200+ 100", 66.67) == (1, 1)
}

test "a tie goes to more signed frontage, and then to the start of the road" {
  expect ends("40 60+ 900 70+ 30", 60) == (4, 5)
  expect ends("40 60+ 900 60+ 40", 60) == (1, 2)
}
