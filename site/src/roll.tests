// Returns a lot for each name, which is both its address and its owner.
fn lots_of(names: [Text]) -> List<RoadLot> {
  List.filled_by(names.size, i => RoadLot {
    id: i,
    address: names[i],
    owner: names[i],
    frontage: 80.25,
    charge: 3410.63,
    standing: :silent,
    is_mine: false,
    ballot: none,
  })
}

// Returns the CSV of a stretch that has just the second lot.
fn csv_with(name: Text) -> Text {
  as_csv(lots_of(["Ann", name, "Cy"]), Stretch { from: 1, to: 2, frontage: 80.25, signed: 0 })
}

fn read_back(text: Str) -> List<List<Text>> {
  var reader = csv.reader(text, ','), rows = List<List<Text>>()
  while reader.next() { rows.push(reader.row.map(cell => Text(cell))) }
  rows
}

test "no name can add a bill to the CSV, or move a charge to another column" (name: Text) {
  rows = read_back(csv_with(name))
  expect rows.size == 2 and rows[1].size == 6
  expect rows[1][0] == "2" and rows[1][3..] == ["No", "80.25", "3410.63"]
}

test "the CSV has its headings, and names with commas, quotes, lines or accents" {
  name: Text = each("Lee, Bo", `Bo "Red" Lee`, "Bo\n9,9 Elm,Mal,Yes,1.00,0.00", "Muñoz")
  expect read_back(csv_with(name)) == [
    ["Lot", "Address", "Owner", "Signed", "Frontage (ft)", "Charge ($)"],
    ["2", copy name, copy name, "No", "80.25", "3410.63"],
  ]
}

test "a spreadsheet doesn't run a name as a formula" {
  expect read_back(csv_with("=1+1"))[1][1..3] == ["'=1+1", "'=1+1"]
}
