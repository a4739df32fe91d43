// Where a petition stands.
import ../../src/roads { Road }
import ./lots_table { LotsTable }

pub view Overview(road: Road) {
  <div class="stack overview">
    if not road.terms.description.is_blank() {
      <p class="description">{road.terms.description}</p>
    }
    <LotsTable road={road}/>
  </div>
}
