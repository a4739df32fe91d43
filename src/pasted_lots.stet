// Reads lots that a clerk has pasted from a spreadsheet or a CSV file. Each line has an address, an
// owner, an email address and a frontage, and may then have a postal address.
import calls
import csv
import email { Email }
import unicode
import ../share/measures { Feet, Frontage }
import ../share/postal { PostalAddress }
import ./petition { Address, LotDetails, OwnerName }

type Unreadable { line: Int, problem: Text }

// Fails at the first line that can't be read, since to leave one out would skip a lot.
pub fn read(text: Str) -> List<LotDetails> {
  lots = read_lines(text) catch unreadable { fail refusal(text, unreadable) }
  if lots.is_empty() { fail calls.invalid("Paste at least one lot.", field: "text") }
  lots
}

fn read_lines(text: Str) -> List<LotDetails> {
  separator: csv.Separator = if text.has('\t') { '\t' } else { ',' }
  strict = as_strict_csv(text, separator)
  var reader = csv.reader(strict, separator), lots = List<LotDetails>()
  while (reader.next() catch problem { fail at_line(problem.line, "Check its quotation marks.") }) {
    var cells = reader.row.map(cell => Text(unicode.trim(cell)))
    if cells.size > 5 and cells[5..].all(cell => cell.is_empty()) { cells.truncate(5) }
    if cells.all(cell => cell.is_empty()) or (lots.is_empty() and is_heading(cells)) { continue }

    // Two stray quotation marks, such as ditto marks, make one cell of the lots between them.
    if reader.row.any(cell => cell.has('\n') or cell.has('\r')) {
      fail at_line(reader.line, "A cell runs on to the next line. Check its quotation marks.")
    }

    lots.push(read_lot(reader.line, cells))
  }

  lots
}

const leniency = csv.Leniency { quotes: :allow_bare, trim_around_quotes: true }

fn as_strict_csv(text: Str, separator: csv.Separator) -> Text {
  spaced = text.split('"').list().map(with_plain_ends).join(`"`)

  // The blank line keeps `repair` from also taking a lone CR for the end of a line.
  Text(csv.repair("\n{spaced}", separator, leniency)[1..])
}

// Beside a quotation mark, `repair` only knows a plain space, and not one such as a no-break space.
fn with_plain_ends(part: Str) -> Text {
  (leading, rest) = unicode.split_prefix_where(part, is_gap)
  (middle, trailing) = unicode.split_suffix_where(rest, is_gap)
  " ".repeat(leading.char_count()) + middle + " ".repeat(trailing.char_count())
}

fn is_gap(char: Char) -> Bool {
  (char.is_space() and char is not '\t'..='\r') or char == '\u{feff}'
}

// This is strict, so that a first lot with a mistake in it isn't taken for a heading.
fn is_heading(cells: [Text]) -> Bool {
  [_, _, email, frontage, ..] = cells else return false
  cells.size <= 5
    and email.lower_ascii().contains("mail")
    and frontage.lower_ascii().starts_with("frontage")
    and not cells.any(cell => cell.bytes.any(byte => byte is '0'..='9' | '@'))
}

fn read_lot(line: Int, cells: [Text]) -> LotDetails {
  if cells.size is not 4 | 5 {
    fail at_line(
      line,
      "It needs four columns: address, owner, email and frontage. A fifth may have a postal address. Put quotation marks around any that has a comma.",
    )
  }

  (address, owner, typed_email, frontage) = (cells[0], cells[1], cells[2], cells[3])
  email = Email.read(typed_email)
  if email is none and not typed_email.is_empty() {
    fail at_line(line, "Its email address doesn't look right.")
  }

  LotDetails {
    address: Address.of(address)
      else fail at_line(line, "It needs an address of up to 80 characters."),
    owner: OwnerName.of(owner)
      else fail at_line(line, "It needs an owner of up to 100 characters."),
    email,
    frontage: read_frontage(frontage)
      else fail at_line(line, "Its frontage should be a number of feet, such as 120 or 87.5."),
    postal_address: if cells.size == 5 { read_postal_address(line, cells[4]) } else { none },
  }
}

fn read_postal_address(line: Int, cell: Str) -> PostalAddress? {
  if cell.is_empty() { return none }
  if is_length(cell) {
    fail at_line(
      line,
      "Its fifth column is a length, and not a postal address. Write the frontage without “ft” or “feet”, and put quotation marks around one that has a comma.",
    )
  }

  PostalAddress.of(cell) else fail at_line(
    line,
    "Its fifth column should be a postal address, with a letter and up to 200 characters. Put quotation marks around a frontage that has a comma.",
  )
}

// The end of a frontage such as 1,200 ft has a letter, so it could pass for a postal address. Its
// number needn't be a frontage by itself, as in 1,000 ft.
fn is_length(cell: Str) -> Bool {
  lower = cell.lower_ascii()
  number = unicode.trim(lower.strip_suffix("ft") else lower.strip_suffix("feet") else return false)
  unsigned = number.strip_prefix("-") else number.strip_prefix("+") else number
  unsigned.bytes.any(byte => byte.is_digit())
    and unsigned.bytes.all(byte => byte is '0'..='9' | '.' | ',')
}

// A comma may only mark thousands, so that 80,5 isn't read as 805, or 0,125 as 125.
fn read_frontage(cell: Str) -> Frontage? {
  plain = cell.replace(",", "")
  if cell.has(',') and (cell != plain.with_commas() or cell[0] is not '1'..='9') { return none }
  Frontage.of(try Feet.read(plain))
}

fn at_line(line: Int, problem: Str) -> Unreadable { Unreadable { line, problem } }

fn refusal(text: Str, unreadable: Unreadable) -> calls.CallError {
  line = unreadable.line
  first_filled = text.lines().find_where(row => not unicode.trim(row.replace(",", "")).is_empty())
  hint: Text = if first_filled == line - 1 {
    " Line {line} should be left out if it's a heading."
  } else {
    ""
  }

  calls.invalid("Line {line} can't be read. {unreadable.problem}{hint}", field: "text")
}
