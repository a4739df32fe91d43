import server/scenarios
import ./account { joined }
import ./lots { correct_lot, lot_of }
import ./main { play }
import ./petitions { new_clerk, opened }

test "an owner sees only their own roads, whatever the case of their address" with scenarios {
  play(() => {
    (clerk, ann) = (new_clerk(), joined("Ann"))
    (theirs, other) = (opened(clerk, [("aNN", 100), ("ann", 50)]), opened(clerk, [("bo", 100)]))
    expect ann.send(Server.roads.list()).map(road => road.id) == [copy theirs]
    expect ann.send(Server.roads.one(other)) fails e and e.kind is :not_found
    expect clerk.send(Server.roads.list()).map(road => road.id) == [other, theirs]
  })
}

test "someone who has sold their lot no longer sees the petition" with scenarios {
  play(() => {
    (clerk, ann) = (new_clerk(), joined("ann"))
    id = opened(clerk, [("ann", 100)])
    correct_lot(clerk, id, 0, lot_of("bo", 1, 100))
    expect ann.send(Server.roads.list()).is_empty()
    expect ann.send(Server.roads.one(id)) fails e and e.kind is :not_found
  })
}
