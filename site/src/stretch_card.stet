// The longest stretch that qualifies, as a drawing and in figures.
import locale
import ../../share/measures { dollars, feet, percent, share_of }
import ../../share/stretch { needed, Stretch }
import ../../src/roads { Road }
import ./figures { end_addresses, frontage_of, signed_frontage, total_charge }
import ./road_map { MapKey, RoadMap }

pub view StretchCard(road: Road) {
  <div class="card stack stretch-card">
    <hgroup>
      <h2>{headline(road)}</h2>
      <p class="muted">
        if road.stage is :closed(closure) {
          "The clerk closed this petition on {locale.moment_date(closure.at, :long)}: {closure.reason}"
        } else if road.stretch is some(found) {
          "{found.lot_numbers()}: {end_addresses(road, found)}"
        } else {
          "A stretch qualifies when the owners of {percent(road.terms.required_share)} of its frontage have signed. Silence counts as no."
        }
      </p>
    </hgroup>
    <RoadMap road={road}/>
    <MapKey road={road}/>
    <dl class="stats">
      if road.stretch is some(found) { <StretchFigures road={road} found={found}/> }
      <WholeRoadFigure road={road}/>
    </dl>
  </div>
}

pub fn headline(road: Road) -> Text {
  length = frontage_of(road.lots)
  if road.stage is :draft {
    return "{road.lots.size.with_noun("lot", "lots")} along {feet(length)}"
  }

  if road.stage is :closed(_) { return "Closed with nothing paved" }
  found = road.stretch else return "No stretch qualifies yet"
  if road.stage is :certified(_) {
    return "{feet(found.frontage)} of the road's {feet(length)} is certified for paving"
  }

  if found.frontage == length { return "The whole road qualifies, all {feet(length)}" }
  "{feet(found.frontage)} of the road's {feet(length)} qualifies"
}

view StretchFigures(road: Road, found: Stretch) {
  <div>
    <dt>"Support in the stretch"</dt>
    <dd>{percent(share_of(found.signed, found.frontage))}</dd>
    <dd>
      "{feet(found.signed)} signed, {feet(needed(found.frontage, road.terms.required_share))} needed"
    </dd>
  </div>
  <div>
    <dt>"Estimated cost of the stretch"</dt>
    <dd>{dollars(total_charge(road, found))}</dd>
    <dd>"Charged to {(found.to - found.from).with_noun("lot", "lots")}"</dd>
  </div>
}

view WholeRoadFigure(road: Road) {
  live length = frontage_of(road.lots)
  live signed = signed_frontage(road)
  live missing = needed(@length, road.terms.required_share) - @signed

  <div>
    <dt>"Support on the whole road"</dt>
    <dd>{percent(share_of(@signed, @length))}</dd>
    <dd>
      if road.stage is :certified(_) | :closed(_) {
        "{feet(@signed)} signed"
      } else if @missing > 0 {
        "{feet(@missing)} more would pave it all"
      } else {
        "Enough to pave it all"
      }
    </dd>
  </div>
}
