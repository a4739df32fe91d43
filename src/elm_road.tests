// Two open petitions that many tests start from.
import calls { Seen }
import email { Email }
import server/scenarios { TestClient }
import ../share/measures { Frontage }
import ../share/postal { PostalAddress }
import ./account { joined }
import ./answers { choose }
import ./lots
import ./petition { LotDetails, Terms }
import ./petitions { new_clerk, seen_revision }

pub const elm_terms = Terms {
  road: "Elm Road",
  description: "",
  cost_per_foot: 40,
  required_share: 60,
}

// The lot's owner is `joined(name)`.
pub fn lot_at(address: Str, name: Str, frontage: Frontage) -> LotDetails {
  LotDetails { address, owner: name, email: Email.read("{name}@example.com"), frontage }
}

pub fn elm_lots() -> List<LotDetails> {
  [lot_at("1 Elm", "ann", 100), lot_at("2 Elm", "bo", 300), lot_at("3 Elm", "cy", 120)]
}

pub fn draft_of(clerk: TestClient, road: Str, listed: [LotDetails]) -> Text {
  id = clerk.send(Server.petitions.create(Terms { ..elm_terms, road }))
  for details in listed { clerk.send(Server.lots.add(id, details)) }
  id
}

pub fn open_draft(clerk: TestClient, id: Str) {
  clerk.send(Server.petitions.open(id, seen_revision(clerk, id)))
}

pub fn remove_lot(clerk: TestClient, id: Str, position: Int) {
  clerk.send(Server.lots.remove(id, Seen.of(clerk.send(Server.lots.list(id))[position])))
}

pub data ElmRoad { id: Text, clerk: TestClient, ann: TestClient, bo: TestClient, cy: TestClient }

// Ann and Cy have signed, and Bo, between them, has declined. The stretch is 3 Elm alone.
pub fn elm_road() -> ElmRoad {
  (clerk, ann, bo, cy) = (new_clerk(), joined("ann"), joined("bo"), joined("cy"))
  id = draft_of(clerk, "Elm Road", elm_lots())
  open_draft(clerk, id)
  choose(ann, id, 0)
  choose(bo, id, 1, :declined)
  choose(cy, id, 2)
  ElmRoad { id, clerk, ann, bo, cy }
}

// Bo and Di have no email address, and only Bo has a postal address.
pub fn postal_lots() -> List<LotDetails> {
  [
    lot_at("1 Elm", "Ann", 100),
    LotDetails {
      ..lot_at("2 Elm", "Bo", 80),
      email: none,
      postal_address: PostalAddress.of("PO Box 7, Ash"),
    },
    lot_at("3 Elm", "Cy", 120),
    LotDetails { ..lot_at("4 Elm", "Di", 400), email: none },
  ]
}

pub data PostalRoad { id: Text, clerk: TestClient, ann: TestClient, cy: TestClient }

// Ann and Cy have signed, so the stretch is 1 Elm to 3 Elm. Nothing has been printed.
pub fn postal_road() -> PostalRoad {
  (clerk, ann, cy) = (new_clerk(), joined("ann"), joined("cy"))
  id = draft_of(clerk, "Elm Road", postal_lots())
  open_draft(clerk, id)
  choose(ann, id, 0)
  choose(cy, id, 2)
  PostalRoad { id, clerk, ann, cy }
}
