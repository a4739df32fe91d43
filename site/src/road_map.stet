// Draws a road to scale, with its lots along it, and asphalt on the stretch that qualifies.
import icons { Icon }
import ../../share/measures { feet, Feet }
import ../../src/roads { Road, RoadLot }
import ./figures { frontage_of, is_in_stretch }
import ./labels { standing_label }

pub view RoadMap(road: Road) {
  live length = frontage_of(road.lots)

  <div class="map" role="img" aria-label={description(road)}>
    <div class="map-lots">
      for position, lot in road.lots {
        <div
          class="map-lot is-{lot.standing.name}"
          class.is-paved={is_in_stretch(road, position)}
          class.is-mine={lot.is_mine}
          style.width="{percent_of(lot.frontage, @length)}%"
          data-tip="{lot.address} · {lot.owner} · {feet(lot.frontage)} · {standing_label(lot.standing)}"
        >
          <Parcel lot={lot} number={position + 1}/>
        </div>
      }
    </div>
    <div class="roadway">
      if road.stretch is some(found) {
        <div
          class="paving"
          style.margin-inline-start="{percent_of(frontage_of(road.lots[..found.from]), @length)}%"
          style.width="{percent_of(found.frontage, @length)}%"
        >
          <div class="map-measure"><span>{feet(found.frontage)}</span></div>
        </div>
      }
    </div>
  </div>
}

// An answer is shown by a mark as well as by a color.
view Parcel(lot: RoadLot, number: Int) {
  <div class="parcel">
    if lot.is_mine { <span class="you">"You"</span> }
    match lot.standing {
      :signed => <Icon name={icons.check}/>
      :declined | :withdrawn => <Icon name={icons.x}/>
      else => <Icon name={icons.house}/>
    }
    <b>"{number}"</b>
    <small>{feet(lot.frontage)}</small>
  </div>
}

pub view MapKey(road: Road) {
  <ul class="map-key">
    <li><i class="is-signed"></i>"Signed"</li>
    <li><i></i>"Not signed"</li>
    if road.lots.any(lot => lot.standing is :declined | :withdrawn) {
      <li><i class="is-declined"></i>"Declined or withdrawn"</li>
    }
    <li><i class="asphalt"></i>"To be paved"</li>
    <li><i class="gravel"></i>"Stays unpaved"</li>
  </ul>
}

fn percent_of(part: Feet, whole: Feet) -> F64 { F64(part.units) * 100.0 / F64(whole.units) }

fn description(road: Road) -> Text {
  paved: Text = if road.stretch is some(found) { found.lot_numbers() } else { "No lots" }
  "A drawing of {road.terms.road}. {paved} would be paved."
}
