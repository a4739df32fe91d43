// The latest notice that was printed for a lot, as it's saved, and whether the lot needs another.
import server/store
import ../share/measures { Usd }
import ./codes
import ./petition { Lot, Petition }
import ./state { State }

// `lot` and `charge` are what it was printed for. Its code isn't kept, so no query can show it.
// It counts once a clerk confirms that it `is_on_paper`, or if it's from before they were asked to.
pub data PrintedNotice {
  lot: Lot,
  charge: Usd,
  at: Moment,
  code_hash: codes.Hash,
  is_on_paper: Bool = true,
}

pub data NoticeIndexes { code_hash: store.Index<codes.Hash> }

pub NoticeIndexes is store.Indexes<(Text, Int), PrintedNotice> {
  fn add_keys(edit self, _key: (Text, Int), notice: PrintedNotice) {
    @code_hash.add_unique(notice.code_hash)
  }
}

// Returns none unless it was printed for the lot and its charge as they are now.
pub fn current_notice(db: State, id: Str, saved: Petition, lot: Lot) -> PrintedNotice? {
  notice = try db.printed_notices.get((id, lot.id))
  if notice.lot == lot and notice.charge == saved.charge_for(lot) { notice } else { none }
}

// Returns none unless the lot has a current notice that a clerk has confirmed.
pub fn counted_notice(db: State, id: Str, saved: Petition, lot: Lot) -> PrintedNotice? {
  notice = try current_notice(db, id, saved, lot)
  if notice.is_on_paper { notice } else { none }
}

pub fn needs_notice(db: State, id: Str, saved: Petition, lot: Lot) -> Bool {
  lot.details.email is none and counted_notice(db, id, saved, lot) is none
}
