fn summary(text: Str) -> List<Text> {
  read(text).map(lot => "{lot.address}|{lot.owner}|{lot.email?.local_part else ""}|{lot.frontage}")
}

test "cells from a spreadsheet are read, without their heading or blank rows" {
  text = "Address\tOwner\tEmail\tFrontage (ft)\r\n1 Elm\tLee, Ann\tann@example.com\t1,200.5\r\n\t\t\t\r\n2 Elm\t Bo \t\t80\r\n"
  expect summary(text) == ["1 Elm|Lee, Ann|ann|1200.50", "2 Elm|Bo||80.00"]
}

test "CSV is read, with its quotes" {
  expect summary(`1 Elm,"Lee, Ann", ann@example.com, 75`) == ["1 Elm|Lee, Ann|ann|75.00"]
}

fn in_full(text: Str) -> List<Text> {
  read(text).map(lot => "{lot.address}|{lot.owner}|{lot.frontage}|{lot.postal_address else "none"}")
}

test "spaces around a quoted value are ignored" {
  expect in_full(`12 Quarry Rd, "Lee, Ann", ann@example.com, "1,200", "PO Box 7, Ash"`)
    == ["12 Quarry Rd|Lee, Ann|1200.00|PO Box 7, Ash"]
}

test "a quotation mark inside a value is kept, and spare empty cells are ignored" {
  line = `1 Ash,Robert "Bud" Smith,,100,,,`.replace(",", each(",", "\t"))
  expect in_full(line) == [`1 Ash|Robert "Bud" Smith|100.00|none`]
}

test "a sixth cell with something in it is refused, and so is a quoted value that doesn't end" {
  bad = each(
    "1 Ash,Ann,,100,,x",
    "1 Ash,Ann,,100,,,x,",
    `1 Ash, "Lee, Ann,,100`,
    `1 Ash, "Bud" Smith,,100`,
    "1 Ash, \",,100\n2 Ash, \",,50",
    "1 Ash,\u{a0}\",,100\n2 Ash,\u{a0}\",,50",
  )

  expect read(bad) fails e and e.message.starts_with("Line 1 can't be read.")
}

test "only a first line that can't be read might be a heading" {
  bad = each("Parcel,Owner,Email,Front feet", "Ash Road", `"Parcel" no.,Owner,Email,Feet`)
  expect read("{bad}\n1 Ash,Ann,,100") fails e
    and e.message.ends_with(". Line 1 should be left out if it's a heading.")
  expect read("\n, ,,\n{bad}\n1 Ash,Ann,,100") fails e
    and e.message.ends_with(". Line 3 should be left out if it's a heading.")
  for above in ["1 Ash,Ann,,100", "Address,Owner,Email,Frontage,,,"] {
    expect read("{above}\n{bad}") fails e
      and e.message.starts_with("Line 2 can't be read.")
      and not e.message.contains("heading")
  }
}

test "a fifth column is a postal address, which any line may leave out" {
  heading = each("", "Address,Owner,Email,Frontage,Mailing address\n")
  lots = read(heading + `1 Oak,Ed,,90,"9 Pine St, Ash"` + "\n2 Oak,Flo,,110\n3 Oak,Gus,,70, ")
  expect lots.map(lot => "{lot.frontage}|{lot.postal_address else "none"}")
    == ["90.00|9 Pine St, Ash", "110.00|none", "70.00|none"]
}

test "a fifth column that's only a number of feet is refused" {
  number = each("200", "200.5", "000", "200.125", ".5", "1,200", "-200")
  length = "{number}{each("", " ", "  ", "\u{a0}")}{each("ft", "FT", "feet", "FEET", "Feet")}"
  expect read("2 Oak,Flo,,110\n3 Oak,Gus,,1,\"{length}\"") fails e
    and e.message.starts_with("Line 2 can't be read. Its fifth column is a length")
}

test "any other fifth column with a letter is a postal address" {
  fifth = each("200 Ft Worth Ave", "200 ft.", "200 m", "12 Croft", "Box 7 ft", "Feet", ". ft")
  lots = read("3 Oak,Gus,,90,{fifth}")
  expect lots.map(lot => "{lot.frontage}|{lot.postal_address else "none"}") == ["90.00|{fifth}"]
}

test "a line that can't be read is named, and never skipped" {
  bad = each(
    "2 Elm,Bo,80",
    "2 Elm,Bo,,8o",
    "2 Elm,Bo,,0",
    "3 Oak,Gus,,1,200",
    "3 Oak,Gus,,1,200.5",
    "3 Oak,Gus,,1,200,,",
    "3 Oak,Gus,,1,200,PO Box 7",
    "2 Elm,Bo,,80,9 Pine St, Ash",
    "2 Elm,Bo,,80,{"a".repeat(201)}",
    "2 Elm,Bo,,80.125",
    `2 Elm,Bo,,"80,5"`,
    "2 Elm,Bo,bo.example.com,80",
    ",Bo,,80",
    "2 Elm,,,80",
    `"2 Elm,Bo,,80`,
  )

  expect read("{bad}\n") fails e and e.message.starts_with("Line 1 can't be read.")
  expect read("1 Elm,Ann,,75\n{bad}") fails e and e.message.starts_with("Line 2 can't be read.")
}

test "two ditto marks don't run two lots together" {
  expect summary("1 Elm\tAnn\t\t10\n2 Elm\t\"\t\t20\n3 Elm\t\"\t\t30") fails e
    and e.message.starts_with("Line 2 can't be read.")
}

test "a lot with a mistake in it isn't dropped as a heading" {
  (text, line) = each(
    ("Address,Owner,Email,Frontage\n1 Elm,Ann,,frontage unknown\n2 Elm,Bo,,10", 2),
    ("1 Elm,Ann,ann@example.com,Frontage 80\n2 Elm,Bo,,10", 1),
    ("Frontage Rd 1,Ann,,80\n2 Elm\tBo\t\t10", 1),
  )

  expect summary(text) fails e and e.message.starts_with("Line {line} can't be read.")
}

// What a county's spreadsheet might have in a lot's row, where # is the lot's number.
table Row       | cells: Str {
  plain         | `# Elm|Ann|ann@example.com|80`
  without_email | `# Elm|Ann||80`
  quoted        | `"# Elm"|"Lee, Ann"||"1,200"`
  with_postal   | `# Elm|Ann||80|"PO Box 7, Ash"`
  ditto_owner   | `# Elm|"||80`
  open_quote    | `"# Elm|Ann||80`
  closing_quote | `# Elm"|Ann||80`
  unmeasured    | `# Elm|Ann|no email|frontage unknown`
  only_address  | `Frontage Rd #`
}

test "every pasted lot is listed in order, or else none is" {
  rows = [each(Row.all), each(Row.all)]
  var lines = List<Text>()
  if each(false, true) { lines.push("Address|Owner|Email|Frontage") }
  for i, row in rows { lines.push(row.cells.replace("#", "{i + 1}")) }
  lines.push("3 Elm|Cy||50")

  lots = read(lines.join("\n").replace("|", each(",", "\t"))) catch _ {
    expect rows.any(
      row => row is not :plain | :without_email | :quoted | :with_postal | :closing_quote
    )
    return
  }

  marks = rows.map(row => if row is :closing_quote { `"` } else { "" })
  expect lots.map(lot => Text(lot.address)) == ["1 Elm{marks[0]}", "2 Elm{marks[1]}", "3 Elm"]
}

table Gap  | text: Str {
  nothing  | ""
  space    | " "
  no_break | " \u{a0}"
}

// How a person or a spreadsheet might write one cell.
data Style { before: Gap, after: Gap, always_quotes: Bool }

fn Style.write(self, value: Str, separator: Str) -> Text {
  is_quoted = @always_quotes or value.contains(separator) or value.starts_with(`"`)
  cell: Text = if is_quoted { `"` + value.replace(`"`, `""`) + `"` } else { value }
  "{@before.text}{cell}{@after.text}"
}

table Name | text: Str {
  plain    | "Ann"
  reversed | "Lee, Ann"
  nickname | `Robert "Bud" Smith`
  leading  | `"Bud" Smith`
  trailing | `Smith, "Bud"`
  inches   | `Culvert 12"`
}

test "a lot is read back however its cells are spaced and quoted" (
  names: [Name; 3],
  styles: [Style; 5],
  spare: List<Style>,
  has_tabs: Bool,
) {
  separator = if has_tabs { "\t" } else { "," }
  values = [names[0].text, names[1].text, "", "1,200", names[2].text]
  cells = List.filled_by(5, i => styles[i].write(values[i], separator))
    + spare.map(style => style.write("", separator))
  line = cells.join(separator)
  expect in_full("{line}\r\n{line}")
    == List.filled(2, "{values[0]}|{values[1]}|1200.00|{values[4]}")
}

test "a stray comma doesn't change a frontage" {
  typed = each("1,2,3", "0,125", ",500", "1.5,000")
  expect summary("1 Elm\tAnn\t\t{typed}") fails e and e.message.starts_with("Line 1 can't be read.")
}

test "commas are only read where the app itself would write them" {
  plain = each("0.25", "500", "80.5", "1200", "1200.55", "100000")
  frontage = Feet.read(plain) else panic("it's a number")

  // Each bit puts a comma before one character.
  for commas in 0..1 << plain.size {
    var typed = ""
    for i, byte in plain.bytes {
      if (commas >> i) & 1 == 1 { typed.add(",") }
      typed.push_char(Char(byte))
    }

    if typed == plain or "{typed} ft" == measures.feet(frontage) {
      expect read_frontage(typed)?.units == frontage.units
    } else {
      expect (typed, read_frontage(typed)) is (_, none)
    }
  }
}

test "no text makes it panic" (text: Text) {
  _ = read(text) catch _ { [] }
}
