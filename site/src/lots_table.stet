// Every lot on the road, with its charge.
import fields
import extra/data_table
import ../../share/measures { dollars, feet, Feet, Usd }
import ../../src/roads { Road, Standing }
import ./figures { is_in_stretch }
import ./labels { StandingBadge }

data LotRow {
  number: Int,
  address: Text,
  owner: Text,
  frontage: Feet,
  standing: Standing,
  charge: Usd,
  is_in_stretch: Bool,
  is_mine: Bool,
}

LotRow is fields.Fields

fn rows_of(road: Road) -> List<LotRow> {
  List.filled_by(road.lots.size, position => {
    lot = road.lots[position]
    LotRow {
      number: position + 1,
      address: lot.address,
      owner: lot.owner,
      frontage: lot.frontage,
      standing: lot.standing,
      charge: lot.charge,
      is_in_stretch: is_in_stretch(road, position),
      is_mine: lot.is_mine,
    }
  })
}

pub view LotsTable(road: Road) {
  live columns = [
    data_table.column("number", "Lot", width: 72, cell_class: "card-top"),
    data_table.column("address", "Address", cell_class: "card-top wrap"),
    data_table.column("owner", "Owner", cell_class: "wrap"),
    data_table.column("standing", "Answer", searchable: false),
    data_table.column("is_in_stretch", "Stretch", searchable: false),
    data_table.column("frontage", "Frontage"),
    data_table.column("charge", "Charge if paved"),
  ]

  live table =
    data_table.table(rows_of(road), row => "{row.number}", @columns, default_sort: "number")

  <div class="stack lots-table">
    <div class="row">
      <h2>"Lots along the road"</h2>
      <div><data_table.Search table={@table} label="Find a lot"/></div>
    </div>
    <data_table.Table table={@table} label="Lots" empty="No lots are listed yet.">
      view cell(row, field) {
        match field {
          "owner" => if row.is_mine { <strong>"{row.owner} (you)"</strong> } else { "{row.owner}" }
          "standing" => <StandingBadge standing={row.standing}/>
          "is_in_stretch" => if row.is_in_stretch {
            <strong class="place">"Inside"</strong>
          } else {
            <span class="place muted">"Outside"</span>
          }
          "frontage" => "{feet(row.frontage)}"
          "charge" => "{dollars(row.charge)}"
          else => "{@table.cell_text(row, field)}"
        }
      }
    </data_table.Table>
    if @table.page_count > 1 { <data_table.Footer table={@table}/> }
  </div>
}
