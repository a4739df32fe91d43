// A petition as it's saved.
import calls
import email { Email }
import unicode
import ../share/measures { CostPerFoot, Frontage, Share, Usd }
import ../share/postal { PostalAddress }
import ../share/stretch { Stretch }

// Finding the stretch takes time that grows with the square of this.
pub const max_lots = 300

pub type RoadName = Text
  where not it.is_blank() and it.char_count() <= 80, "Enter a road's name of up to 80 characters."

pub type Description = Text where it.char_count() <= 2_000, "Keep this to 2,000 characters."

pub data Terms {
  road: RoadName,
  description: Description,
  cost_per_foot: CostPerFoot,
  required_share: Share,
}

pub type Address = Text
  where not it.is_blank() and it.char_count() <= 80, "Enter an address of up to 80 characters."

pub type OwnerName = Text
  where not it.is_blank() and it.char_count() <= 100, "Enter an owner of up to 100 characters."

// Nobody can answer for a lot that has no email address. Only clerks see its `postal_address`.
pub data LotDetails {
  address: Address,
  owner: OwnerName,
  email: Email?,
  frontage: Frontage,
  postal_address: PostalAddress? = none,
}

// A lot's `revision` changes whenever its owner would need to look at it again.
pub data Lot { key id: Int, revision: Int, details: LotDetails }

// What an owner answers for, which is all of the lot but its postal address.
pub fn Lot.as_answered(self) -> Lot {
  // Every claim about which answers still count calls this, so only its own would notice a mistake.
  claim (result.id, result.revision) == (@id, @revision)
  claim (result.details.address, result.details.owner) == (@details.address, @details.owner)
  claim (result.details.email, result.details.frontage) == (@details.email, @details.frontage)
  claim result.details.postal_address is none

  Lot { ..self, details: LotDetails { ..@details, postal_address: none } }
}

// Addresses that differ only in case belong to the same account. A lot's address is all ASCII, and
// no other letter may pass for one of those.
pub fn email_key(email: Str) -> Text {
  claim result.size == email.size
  claim every i, byte in email.bytes {
    result[i] == if byte is 'A'..='Z' { byte + 32 } else { byte }
  }

  email.lower_ascii()
}

pub fn Lot.owner_email(self) -> Text? {
  // Every claim about who owns a lot calls this, so only its own would notice a mistake in it.
  claim (result is none) == (@details.email is none)
  claim if @details.email is some(address) { result == email_key("{address}") }

  email_key("{try @details.email}")
}

pub data Certificate { stretch: Stretch, clerk: Text, at: Moment }

pub type Reason = Text
  where not it.is_blank() and it.char_count() <= 500, "Give a reason of up to 500 characters."

pub data Closure { reason: Reason, at: Moment }

// A petition that's closed has ended with nothing paved.
pub type Stage = draft | open | certified(Certificate) | closed(Closure)

// `lots` are in order along the road. `revision` goes up with each change to them or to the terms.
// Lots take their ids and revisions from it, so none is ever used twice. `has_all_amendments` is
// set at opening, so it's false for a petition that was opened before edits were listed for owners.
pub data Petition {
  terms: Terms,
  lots: List<Lot> = [],
  revision: Int = 0,
  stage: Stage = :draft,
  has_all_amendments: Bool = false,
}

// The lots get the ids and revisions that adding them one by one would give.
pub fn Petition.draft_of(terms: Terms, listed: [LotDetails]) -> Petition {
  claim result.stage is :draft and result.terms == terms
  claim result.lots.map(lot => lot.details) == listed
  claim every lot in result.lots { lot.revision <= result.revision }

  lots = List.filled_by(listed.size, i => Lot { id: i + 1, revision: i + 1, details: listed[i] })
  Petition { terms, lots, revision: listed.size }
}

pub fn Petition.owner_emails(self) -> Set<Text> {
  claim every lot in @lots {
    if lot.owner_email() is some(email) { result.has(email) }
  }

  Set.of(@lots.filter_map(lot => lot.owner_email()))
}

pub fn Petition.charge_for(self, lot: Lot) -> Usd {
  claim -50 < result.units * 100 - lot.details.frontage.units * @terms.cost_per_foot.units <= 50

  measures.charge(lot.details.frontage, @terms.cost_per_foot)
}

// Two lots are the same if they have the same key, and their roads do too.
pub fn Lot.key(self) -> Text { address_key(@details.address) }
pub fn Lot.is_at(self, address: Str) -> Bool { @key() == address_key(address) }
pub fn Petition.road_key(self) -> Text { address_key(@terms.road) }

pub fn Petition.keys_in(self, found: Stretch) -> List<Text> {
  // The rule against charging twice and the code both call this.
  claim result.size == found.to - found.from
  claim every i, key in result { key == address_key(@lots[found.from + i].details.address) }

  @lots[found.from..found.to].map(lot => lot.key())
}

pub fn Petition.charged_keys(self) -> List<Text> {
  if @stage is :certified(certificate) { @keys_in(certificate.stretch) } else { [] }
}

// A new cost changes every lot's charge, so every owner has to look again.
pub fn Petition.set_terms(edit self, terms: Terms) {
  claim @terms == terms and @revision > old @revision and @stage == old @stage
  claim @lots
    == if terms.cost_per_foot == (old @terms).cost_per_foot {
      old @lots
    } else {
      (old @lots).map(lot => Lot { ..lot, revision: @revision })
    }

  @revision += 1
  if terms.cost_per_foot != @terms.cost_per_foot {
    for edit lot in @lots { lot.revision = @revision }
  }

  @terms = terms
}

// Whether it lists this lot, with any postal address.
pub fn Petition.lists(self, lot: Lot) -> Bool {
  @lots.any(listed => listed.id == lot.id and listed.as_answered() == lot.as_answered())
}

pub fn Petition.position_of(self, lot_id: Int) -> Size {
  @lots.find_where(lot => lot.id == lot_id)
    else fail calls.not_found("That lot is no longer on this petition.")
}

pub fn Petition.add_lot(edit self, details: LotDetails) {
  if @lots.size >= max_lots {
    fail calls.invalid("A petition can list up to {max_lots} lots.")
  }

  @revision += 1
  @check_unlisted(details.address, @revision)
  @lots.push(Lot { id: @revision, revision: @revision, details })
}

pub fn Petition.correct_lot(edit self, position: Size, details: LotDetails) {
  was = copy @lots[position]
  @check_unlisted(details.address, was.id)
  @revision += 1
  var corrected = Lot { ..was, details }
  if corrected.as_answered() != was.as_answered() { corrected.revision = @revision }
  @lots[position] = corrected
}

pub fn Petition.give_lot(edit self, position: Size, email: Email) {
  @revision += 1
  @lots[position].revision = @revision
  @lots[position].details.email = email
}

pub fn Petition.remove_lot(edit self, position: Size) {
  _ = @lots.remove(position)
  @revision += 1
}

// Puts a lot just before another, or else at the end of the road. Returns its old and new
// positions.
pub fn Petition.move_lot(edit self, lot_id: Int, before_id: Int?) -> (Size, Size) {
  from = @position_of(lot_id)
  if before_id == lot_id { return (from, from) }
  lot = @lots.remove(from)
  to = if before_id is some(id) { @position_of(id) } else { @lots.size }
  @lots.insert(to, lot)
  @revision += 1
  (from, to)
}

fn Petition.check_unlisted(self, address: Str, lot_id: Int) {
  key = address_key(address)
  if @lots.any(lot => lot.id != lot_id and address_key(lot.details.address) == key) {
    fail calls.invalid("{address.trim()} is already listed.", field: "address")
  }
}

// Addresses are the same lot if they differ only in case, in characters that can't be seen, or in
// the spaces at either end or in a gap. A gap itself counts, so "12A Oak" isn't "12 A Oak".
pub fn address_key(address: Str) -> Text {
  var visible = ""
  for char in address.chars {
    if not unicode.is_default_ignorable(char) { visible.push_char(char) }
  }

  unicode.name_key(unicode.words(visible).join(" "))
}
