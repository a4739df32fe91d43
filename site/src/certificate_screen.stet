// The record of a certified stretch, to print or to take into the county's billing.
import browser { File }
import icons { Icon }
import locale
import extra/data_table
import ../../share/measures { dollars, feet, percent, share_of }
import ../../src/amendments { SinceOpening }
import ../../src/petition { Certificate }
import ../../src/roads { Road }
import ./amendment_list { AmendmentList }
import ./figures { end_addresses, total_charge }
import ./layout { Shell }
import ./road_map { RoadMap }
import ./roll { as_csv, Assessment, roll_of }

// The byte-order mark tells Excel that the file is UTF-8.
fn download(road: Road, certificate: Certificate) {
  text: Text = "\u{feff}{as_csv(road.lots, certificate.stretch)}"
  Files.download(File([text], "{road.terms.road} assessment roll.csv"))
}

// A certificate is printed and passed around, so even a clerk's doesn't show who declined.
fn as_posted(take road: Road) -> Road {
  claim result.stretch == road.stretch and result.lots.size == road.lots.size
  claim every i, lot in road.lots {
    result.lots[i].standing == if lot.standing is :signed { :signed } else { :not_signed }
  }

  for edit lot in road.lots {
    lot.is_mine = false
    if lot.standing is not :signed { lot.standing = :not_signed }
  }

  road
}

view CertificateScreen(id: Text) at "/petitions/{id}/certificate" in Shell {
  live road = await Server.roads.one(id)
  live since = await Server.amendments.list(id)

  <title>"Certificate for {@road.terms.road}"</title>
  <div class="row screen-only">
    <a class="button ghost" href="/petitions/{id}">
      <Icon name={icons.arrow_left}/>"Back to the petition"
    </a>
    if @road.stage is :certified(certificate) {
      <button class="end" on.click={download(@road, certificate)}>
        <Icon name={icons.download}/>
        "Download CSV"
      </button>
      <button class="primary" on.click={Window.print()}><Icon name={icons.printer}/>"Print"</button>
    }
  </div>
  if @road.stage is :certified(certificate) {
    <CertificateSheet road={@road} certificate={certificate} since={@since}/>
  } else {
    <p class="empty">"No stretch of {@road.terms.road} has been certified."</p>
  }
}

view CertificateSheet(road: Road, certificate: Certificate, since: SinceOpening) {
  live found = certificate.stretch

  <article class="card stack certificate">
    <hgroup>
      <p>"Certificate of a sufficient petition"</p>
      <h1>{road.terms.road}</h1>
    </hgroup>
    <p class="finding">
      "This stretch, {end_addresses(road, @found)}, has {feet(@found.frontage)} of unbroken frontage. "
      "The owners of {feet(@found.signed)} signed, which is {percent(share_of(@found.signed, @found.frontage))} of it, and {percent(road.terms.required_share)} is required."
    </p>
    <RoadMap road={as_posted(road)}/>
    <h2>"Assessment roll"</h2>
    <Roll roll={roll_of(road.lots, @found)}/>
    <p class="row roll-total">
      <span>"Estimated total, at {dollars(road.terms.cost_per_foot)} a foot"</span>
      <strong class="end">{dollars(total_charge(road, @found))}</strong>
    </p>
    <AmendmentList since={since}/>
    <p class="seal">
      <Icon name={icons.stamp}/>
      "Certified by {certificate.clerk} on {locale.moment_date(certificate.at, :long)}"
    </p>
  </article>
}

view Roll(roll: List<Assessment>) {
  live columns = [
    data_table.column("number", "Lot", sortable: false, cell_class: "card-top"),
    data_table.column("address", "Address", sortable: false, cell_class: "card-top wrap"),
    data_table.column("owner", "Owner", sortable: false, cell_class: "wrap"),
    data_table.column("signed", "Signed", sortable: false),
    data_table.column("frontage", "Frontage", sortable: false),
    data_table.column("charge", "Charge", sortable: false),
  ]

  // One page holds them all, so that they're all printed.
  live all_rows = data_table.Query { page_size: max(roll.size, 1) }
  live table = data_table.table(roll, line => "{line.number}", @columns, @all_rows)

  <data_table.Table table={@table} label="Assessment roll">
    view cell(line, field) {
      match field {
        "frontage" => "{feet(line.frontage)}"
        "charge" => "{dollars(line.charge)}"
        else => "{@table.cell_text(line, field)}"
      }
    }
  </data_table.Table>
}
