// Takes a petition through generated steps, and compares the server with a plain model after each.
import calls { Edit, Seen }
import server/scenarios { TestClient }
import ../share/measures { CostPerFoot, Frontage, Share }
import ./account { joined, signed_in }
import ./answers { choose }
import ./certifying { certifying }
import ./lots { correct_lot, lot_of }
import ./main { play }
import ./petition { Terms }
import ./petitions { opened }
import ./roads

type Pick = Int where 0 <= it <= 5

type Step =
  | sign(Pick)
  | sign_two(Pick)
  | take_back(Pick)
  | add(Pick)
  | resurvey(Pick, Pick)
  | move_to_end(Pick)
  | remove(Pick)
  | set_terms(Bool, Pick)

data ModelLot { id: Int, feet: Int, is_signed: Bool = false }
data Model { lots: List<ModelLot>, added: Int, cost: Int = 40, share: Int = 60 }

// Returns the first and last positions of the best stretch.
fn Model.best(self) -> (Int, Int)? {
  var qualifying = List<(Int, Int, Int, Int)>()
  for first in 0..@lots.size {
    for last in first..@lots.size {
      whole = @lots[first..last + 1].sum(lot => lot.feet)
      signed = @lots[first..last + 1].filter(lot => lot.is_signed).sum(lot => lot.feet)
      if signed * 100 >= whole * @share { qualifying.push((-whole, -signed, first, last)) }
    }
  }

  qualifying.sorted().first().map(best => (best.2, best.3))
}

fn length(pick: Pick) -> Int { 20 * (pick + 1) }

// Ann owns every lot, since other tests cover who may answer.
fn Model.take_step(edit self, clerk: TestClient, ann: TestClient, id: Str, step: Step) {
  count = @lots.size
  match step {
    :sign(pick) => {
      choose(ann, id, pick % count)
      @lots[pick % count].is_signed = true
    }
    :sign_two(pick) => for at in [pick % count, (pick + 2) % count] {
      choose(ann, id, at)
      @lots[at].is_signed = true
    }
    :take_back(pick) => {
      choose(
        ann,
        id,
        pick % count,
        if @lots[pick % count].is_signed { :withdrawn } else { :declined },
      )
      @lots[pick % count].is_signed = false
    }
    :add(pick) => {
      @added += 1
      clerk.send(Server.lots.add(id, lot_of("ann", @added, Frontage(length(pick)))))
      @lots.push(ModelLot { id: @added, feet: length(pick) })
    }
    :resurvey(pick, size) => {
      edit lot = @lots[pick % count]
      correct_lot(clerk, id, pick % count, lot_of("ann", lot.id, Frontage(length(size))))
      if lot.feet != length(size) { lot = ModelLot { id: lot.id, feet: length(size) } }
    }
    :move_to_end(pick) => {
      clerk.send(Server.lots.move(id, clerk.send(Server.lots.list(id))[pick % count].id, none))
      moved = @lots.remove(pick % count)
      @lots.push(moved)
    }
    :remove(pick) => if count > 1 {
      clerk.send(Server.lots.remove(id, Seen.of(clerk.send(Server.lots.list(id))[pick % count])))
      _ = @lots.remove(pick % count)
    }
    :set_terms(is_dear, pick) =>
      @set_terms(clerk, id, if is_dear { 50 } else { 40 }, 50 + 10 * pick)
  }
}

fn Model.set_terms(edit self, clerk: TestClient, id: Str, cost: Int, share: Int) {
  was = clerk.send(Server.roads.one(id)).terms
  terms = Terms { ..was, cost_per_foot: CostPerFoot(cost), required_share: Share(share) }
  _ = clerk.send(Server.petitions.set_terms(id, Edit.of(was, terms)))
  if cost != @cost {
    for edit lot in @lots { lot.is_signed = false }
  }

  (@cost, @share) = (cost, share)
}

fn Model.expect_shown(self, viewer: TestClient, id: Str) {
  road = viewer.send(Server.roads.one(id))
  expect road.lots.map(lot => lot.standing is :signed) == @lots.map(lot => lot.is_signed)
  expect road.lots.map(lot => lot.charge.units) == @lots.map(lot => lot.feet * @cost * 100)
  expect road.stretch.map(found => (Int(found.from), found.to - 1)) == @best()
}

test "the stretch, the signatures and the charges follow a plain model" (steps: [Step; 12])
    with scenarios {
  set_time_limit(2m)
  play(() => {
    (clerk, ann) = (signed_in("admin"), joined("ann"))
    id = opened(clerk, [("ann", 60), ("ann", 40), ("ann", 60), ("ann", 120)])
    lots = List.filled_by(4, i => ModelLot { id: i + 1, feet: [60, 40, 60, 120][i] })
    var model = Model { lots, added: 4 }
    model.set_terms(clerk, id, 40, 60)
    for step in steps {
      model.take_step(clerk, ann, id, step)
      model.expect_shown(ann, id)
    }

    if model.best() is not none { clerk.send(certifying(clerk, id)) }
    model.expect_shown(clerk, id)
  })
}
