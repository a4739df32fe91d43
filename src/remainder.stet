// What's left of a road once its petition has ended, as new drafts.
import ./petition { address_key, LotDetails, Petition }

// ## What has to hold

pub spec fn are_rest_of(ended: Petition, made: [Petition]) -> Bool {
  (every draft in made {
    draft.stage is :draft and draft.terms == ended.terms and is_one_side(ended, draft)
  })
    and every key: Text {
      made.sum(draft => times_listed(draft, key)) == if is_left(ended, key) { 1 } else { 0 }
    }
}

// Whether the petition lists the lot that has this key, and didn't charge it.
pub spec fn is_left(ended: Petition, key: Text) -> Bool {
  is_among(ended, 0, ended.lots.size, key)
    and not (ended.stage is :certified(certificate)
      and is_among(ended, certificate.stretch.from, certificate.stretch.to, key))
}

spec fn is_among(ended: Petition, from: Int, to: Int, key: Text) -> Bool {
  any i in from..to { ended.lots[i].key() == key }
}

spec fn times_listed(draft: Petition, key: Text) -> Int {
  draft.lots.map(lot => lot.details).count(details => address_key(details.address) == key)
}

spec fn is_one_side(ended: Petition, draft: Petition) -> Bool {
  (copied, size) = (draft.lots.map(lot => lot.details), ended.lots.size)
  :certified(certificate) = ended.stage else return are_copies(ended, 0, size, copied)
  are_copies(ended, 0, certificate.stretch.from, copied)
    or are_copies(ended, certificate.stretch.to, size, copied)
}

spec fn are_copies(ended: Petition, from: Int, to: Int, copied: [LotDetails]) -> Bool {
  every details in copied {
    any i in from..to { ended.lots[i].details == details }
  }
}

// ## The copying

// The lots on either side of a certified stretch get a draft each. In one list they'd pass for
// neighbors, and a stretch there could skip the paved lots between them.
pub fn drafts(ended: Petition) -> List<Petition> {
  claim are_rest_of(ended, result)
  claim every draft in result { not draft.lots.is_empty() }
  claim result.is_empty() == every key: Text { not is_left(ended, key) }
  claim result.size <= if ended.stage is :certified(_) { 2 } else { 1 }

  (from, to) = if ended.stage is :certified(certificate) {
    (certificate.stretch.from, certificate.stretch.to)
  } else {
    (0, 0)
  }

  var made = List<Petition>()
  (before, after) = (uncharged(ended, 0, from), uncharged(ended, to, ended.lots.size))
  prove every key: Text {
    before.count(details => address_key(details.address) == key)
        + after.count(details => address_key(details.address) == key)
      == if is_left(ended, key) { 1 } else { 0 }
  }

  prove every details in before { is_left(ended, address_key(details.address)) }
  prove every details in after { is_left(ended, address_key(details.address)) }
  if not before.is_empty() { made.push(Petition.draft_of(ended.terms, before)) }
  if not after.is_empty() { made.push(Petition.draft_of(ended.terms, after)) }
  made
}

// Older data may list a lot twice. Only its first listing is taken, and neither if one was charged.
fn uncharged(ended: Petition, from: Size, to: Size) -> List<LotDetails> {
  require from <= to <= ended.lots.size
  claim are_copies(ended, from, to, result) and are_first_listings(ended, from, to, result)

  (keys, charged) = (ended.lots.map(lot => lot.key()), ended.charged_keys())
  var found = List<LotDetails>()
  for i in from..to {
    invariant are_copies(ended, from, i, found) and are_first_listings(ended, from, i, found)

    if not charged.has(keys[i]) and not keys[..i].has(keys[i]) { found.push(ended.lots[i].details) }
  }

  found
}

spec fn are_first_listings(ended: Petition, from: Int, to: Int, found: [LotDetails]) -> Bool {
  every key: Text {
    is_first = is_among(ended, 0, to, key) and not is_among(ended, 0, from, key)
    found.count(details => address_key(details.address) == key)
      == if is_first and is_left(ended, key) { 1 } else { 0 }
  }
}
