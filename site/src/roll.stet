// The assessment roll, which lists the lots that are charged. Owners are billed from it.
import csv
import fields
import ../../share/measures { Feet, Usd }
import ../../share/stretch { Stretch }
import ../../src/roads { RoadLot }
import ./figures { cents_charged }

pub data Assessment {
  number: Int,
  address: Text,
  owner: Text,
  signed: Text,
  frontage: Feet,
  charge: Usd,
}

pub Assessment is fields.Fields

pub fn roll_of(lots: [RoadLot], found: Stretch) -> List<Assessment> {
  require found.to <= lots.size

  // Each lot in the stretch is billed once, for its own charge, and no other lot is billed.
  claim result.size == found.to - found.from
  claim every i, line in result { is_line_for(lots, found.from + i, line) }

  // The bills add up to the total on the certificate.
  claim result.sum(line => line.charge.units) == cents_charged(lots, found)

  var roll = List<Assessment>()
  for position in found.from..found.to {
    lot = lots[position]
    roll.push(Assessment {
      number: position + 1,
      address: lot.address,
      owner: lot.owner,
      signed: if lot.standing is :signed { "Yes" } else { "No" },
      frontage: lot.frontage,
      charge: lot.charge,
    })
  }

  roll
}

// A decline reads just as silence does.
spec fn is_line_for(lots: [RoadLot], position: Int, line: Assessment) -> Bool {
  lot = lots.get(position) else return false
  (line.number, line.address, line.owner) == (position + 1, lot.address, lot.owner)
    and line.frontage == lot.frontage
    and line.charge == lot.charge
    and line.signed == if lot.standing is :signed { "Yes" } else { "No" }
}

const headings: List<Text> = ["Lot", "Address", "Owner", "Signed", "Frontage (ft)", "Charge ($)"]

// Returns the spreadsheet's rows, below its headings.
fn rows_of(lots: [RoadLot], found: Stretch) -> List<List<Text>> {
  require found.to <= lots.size
  claim result.size == found.to - found.from
  claim every i, row in result { is_row_for(lots, found.from + i, row) }

  roll_of(lots, found).map(line => [
    "{line.number}",
    line.address,
    line.owner,
    line.signed,
    "{line.frontage}",
    "{line.charge}",
  ])
}

spec fn is_row_for(lots: [RoadLot], position: Int, row: [Text]) -> Bool {
  lot = lots.get(position) else return false
  [number, address, owner, signed, frontage, charge] = row else return false
  number.to_int() == position + 1
    and address == lot.address
    and owner == lot.owner
    and signed == (if lot.standing is :signed { "Yes" } else { "No" })
    and Feet.read(frontage) == lot.frontage
    and Usd.read(charge) == lot.charge
}

pub fn as_csv(lots: [RoadLot], found: Stretch) -> Text {
  var sheet = csv.Writer.for_people(',', [:general, :words, :words])
  sheet.write_row(headings)
  for row in rows_of(lots, found) { sheet.write_row(row) }

  sheet.take_text()
}
