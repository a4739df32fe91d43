// The latest notice that was printed for a lot, as it's saved.
import server/store
import ../share/measures { Usd }
import ./codes
import ./petition { Lot }

// `lot` and `charge` are what it was printed for. Its code isn't kept, so no query can show it.
// It counts once a clerk confirms that it `is_on_paper`, or if it's from before they were asked to.
pub data PrintedNotice {
  lot: Lot,
  charge: Usd,
  at: Moment,
  code_hash: codes.Hash,
  is_on_paper: Bool = true,
}

pub data NoticeIndexes { code_hash: store.Index<codes.Hash> }

pub NoticeIndexes is store.Indexes<(Text, Int), PrintedNotice> {
  fn add_keys(edit self, _key: (Text, Int), notice: PrintedNotice) {
    @code_hash.add_unique(notice.code_hash)
  }
}
