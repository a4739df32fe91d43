// Where a petition stands.
import ../../src/roads { Road }
import ./lots_table { LotsTable }
import ./my_lots { MyLots }
import ./stretch_card { StretchCard }

pub view Overview(road: Road) {
  <div class="stack overview">
    if not road.terms.description.is_blank() {
      <p class="description">{road.terms.description}</p>
    }
    if road.lots.any(lot => lot.is_mine) { <MyLots road={road}/> }
    if not road.lots.is_empty() { <StretchCard road={road}/> }
    <LotsTable road={road}/>
  </div>
}
