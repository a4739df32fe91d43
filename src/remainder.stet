// What's left of a road once its petition has ended, as new drafts.
import ./petition { LotDetails, Petition }

// The lots on either side of a certified stretch get a draft each. In one list they'd pass for
// neighbors, and a stretch there could skip the paved lots between them.
pub fn drafts(ended: Petition) -> List<Petition> {
  (from, to) = if ended.stage is :certified(certificate) {
    (certificate.stretch.from, certificate.stretch.to)
  } else {
    (0, 0)
  }

  keys = ended.lots.map(lot => lot.key())
  charged = ended.charged_keys()
  sides = [uncharged(ended, keys, charged, 0, from), uncharged(ended, keys, charged, to, keys.size)]
  sides.filter(side => not side.is_empty()).map(side => Petition.draft_of(ended.terms, side))
}

// Older data may list a lot twice. Only its first listing is taken, and neither if one was charged.
fn uncharged(
  ended: Petition,
  keys: [Text],
  charged: [Text],
  from: Size,
  to: Size,
) -> List<LotDetails> {
  var found = List<LotDetails>()
  for i in from..to {
    if not charged.has(keys[i]) and not keys[..i].has(keys[i]) { found.push(ended.lots[i].details) }
  }

  found
}
