// An owner's answer as it's saved.
import ../share/measures { Usd }
import ./petition { Lot, Petition }

pub type Choice = signed | declined | withdrawn

// `lot` and `charge` are what the owner was looking at when they chose. `count` is how many times
// they've answered for that revision of the lot, including this time. A signature `is_void` once
// its account has been disabled.
pub data Answer {
  choice: Choice,
  lot: Lot,
  charge: Usd,
  at: Moment,
  count: Int = 1,
  is_void: Bool = false,
}

// An answer also lapses when its lot or its charge changes.
pub fn Answer.is_current(self, saved: Petition, lot: Lot) -> Bool {
  not @is_void and @lot == lot.as_answered() and @charge == saved.charge_for(lot)
}
