// A petition as it's saved.
import calls
import email { Email }
import unicode
import ../share/measures { CostPerFoot, Frontage, Share }

// Finding the stretch takes time that grows with the square of this.
pub const max_lots = 300

pub type RoadName = Text
  where not it.is_blank() and it.char_count() <= 80, "Enter a road's name of up to 80 characters."

pub type Description = Text where it.char_count() <= 2_000, "Keep this to 2,000 characters."

pub data Terms {
  road: RoadName,
  description: Description,
  cost_per_foot: CostPerFoot,
  required_share: Share,
}

pub type Address = Text
  where not it.is_blank() and it.char_count() <= 80, "Enter an address of up to 80 characters."

pub type OwnerName = Text
  where not it.is_blank() and it.char_count() <= 100, "Enter an owner of up to 100 characters."

// Nobody can answer for a lot that has no email address.
pub data LotDetails { address: Address, owner: OwnerName, email: Email?, frontage: Frontage }

// A lot's `revision` changes whenever its owner would need to look at it again.
pub data Lot { key id: Int, revision: Int, details: LotDetails }

// `lots` are in order along the road. Their ids and revisions come from `counter`, so none is ever
// used twice.
pub data Petition { terms: Terms, lots: List<Lot> = [], counter: Int = 0 }

pub fn Petition.position_of(self, lot_id: Int) -> Size {
  @lots.find_where(lot => lot.id == lot_id)
    else fail calls.not_found("That lot is no longer on this petition.")
}

pub fn Petition.add_lot(edit self, details: LotDetails) {
  if @lots.size >= max_lots {
    fail calls.invalid("A petition can list up to {max_lots} lots.")
  }

  @counter += 1
  @check_unlisted(details.address, @counter)
  @lots.push(Lot { id: @counter, revision: @counter, details })
}

pub fn Petition.correct_lot(edit self, position: Size, details: LotDetails) {
  id = @lots[position].id
  @check_unlisted(details.address, id)
  @counter += 1
  @lots[position] = Lot { id, revision: @counter, details }
}

// Puts a lot just before another, or else at the end of the road.
pub fn Petition.move_lot(edit self, lot_id: Int, before_id: Int?) {
  if before_id == lot_id { return }
  lot = @lots.remove(@position_of(lot_id))
  position = if before_id is some(id) { @position_of(id) } else { @lots.size }
  @lots.insert(position, lot)
}

fn Petition.check_unlisted(self, address: Str, lot_id: Int) {
  key = address_key(address)
  if @lots.any(lot => lot.id != lot_id and address_key(lot.details.address) == key) {
    fail calls.invalid("{address.trim()} is already listed.", field: "address")
  }
}

// Addresses that differ only in case or spacing are the same lot.
pub fn address_key(address: Str) -> Text { unicode.name_key(address).words().list().join(" ") }
