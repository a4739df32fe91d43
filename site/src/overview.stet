// Where a petition stands.
import ../../src/amendments { SinceOpening }
import ../../src/roads { Road }
import ./amendment_list { AmendmentList }
import ./lots_table { LotsTable }
import ./my_lots { MyLots }
import ./stretch_card { StretchCard }

pub view Overview(road: Road, since: SinceOpening) {
  <div class="stack overview">
    if not road.terms.description.is_blank() {
      <p class="description">{road.terms.description}</p>
    }
    if road.lots.any(lot => lot.is_mine) { <MyLots road={road}/> }
    if not road.lots.is_empty() { <StretchCard road={road}/> }
    <LotsTable road={road}/>
    if road.stage is not :draft { <AmendmentList since={since}/> }
  </div>
}
