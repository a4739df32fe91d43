// The letters that a clerk prints for lots with no email address: a notice while the petition is
// open, and its result afterward. Each export's `id` is the petition's.
import calls
import server/backend { After, Staff, Tx, User }
import ../share/measures { dollars, Frontage, Usd }
import ./access
import ./codes
import ./history
import ./mail_settings
import ./petition { Lot, max_lots, Petition, Stage, Terms }
import ./printed_notice { counted_notice, current_notice, needs_notice, PrintedNotice }
import ./state { State }

// ## Which lots need a notice

// A lot needs a notice unless it has a `printed_at`.
pub data NoticeStatus { lot_id: Int, printed_at: Moment? }

// Gives the lots for which a notice can be printed.
export query statuses(clerk: Staff, db: State, id: Text) -> List<NoticeStatus> {
  saved = access.petition(db, User.of_staff(clerk), id)
  if saved.stage is not :open { return [] }
  saved.lots
    .filter(lot => lot.details.email is none)
    .map(lot => NoticeStatus { lot_id: lot.id, printed_at: counted_notice(db, id, saved, lot)?.at })
}

// ## Printing notices

// `lot` is the lot's street address.
pub data Addressee { owner: Text, lot: Text, postal_address: Text? }

fn addressee(lot: Lot) -> Addressee {
  details = lot.details
  Addressee { owner: details.owner, lot: details.address, postal_address: details.postal_address }
}

pub data NoticeLetter { lot_id: Int, to: Addressee, frontage: Frontage, charge: Usd, code: Text }
pub data NoticeBatch { terms: Terms, site_url: Text, at: Moment, letters: List<NoticeLetter> }

pub type Selection = needed | all | one(lot_id: Int)

// A transaction can't read settings or draw random numbers, so this makes enough codes for any
// petition, and Printing's `save` uses those that it needs.
export mutation print_notices(
  _: Staff,
  id: Text,
  which: Selection,
) -> After<Printing, NoticeBatch> {
  site_url = mail_settings.site_url() catch _ {
    fail calls.forbidden(
      "Nothing was printed. A notice gives this site's address, so whoever runs the server has to set SITE_URL first."
    )
  }

  new_codes = List.filled_by(max_lots, _ => codes.new_code())
  After(Printing { id, which, site_url: "{site_url}", new_codes })
}

data Printing { id: Text, which: Selection, site_url: Text, new_codes: List<Text> }

Printing is backend.Change {
  fn save(self, clerk: Staff, edit db: State, edit tx: Tx) -> NoticeBatch {
    saved = open_petition(db, clerk, @id)
    chosen = chosen_lots(db, @id, saved, @which)
    letters = issue(edit db, @id, saved, chosen, @new_codes, tx.now)
    history.record(edit db, tx, @id, describe_printing(letters))
    NoticeBatch { terms: saved.terms, site_url: @site_url, at: tx.now, letters }
  }
}

fn open_petition(db: State, clerk: Staff, id: Str) -> Petition {
  saved = access.petition_to_change(db, clerk, id)
  if saved.stage is :draft {
    fail calls.invalid("Open the petition before you print notices.")
  }

  saved
}

// Saves a notice for each of the lots, in place of any earlier one, and returns their letters.
fn issue(
  edit db: State,
  id: Str,
  saved: Petition,
  lots: [Lot],
  new_codes: [Text],
  at: Moment,
) -> List<NoticeLetter> {
  claim only_noticed(old db, db, id, saved, lots)
  claim result.size == lots.size
  claim every i, lot in lots { is_letter_for(saved, lot, result[i]) }

  var letters = List<NoticeLetter>()
  for i, lot in lots {
    invariant letters.size == i

    (code, charge) = (new_codes[i], saved.charge_for(lot))
    notice = PrintedNotice { lot, charge, at, code_hash: codes.hash(code), is_on_paper: false }
    db.printed_notices.put((id, lot.id), notice)
    letters.push(NoticeLetter {
      lot_id: lot.id,
      to: addressee(lot),
      frontage: lot.details.frontage,
      charge,
      code,
    })
  }

  letters
}

// Whether all that has changed is that some of these lots have a notice at their charge.
spec fn only_noticed(before: State, after: State, id: Str, saved: Petition, lots: [Lot]) -> Bool {
  identical(after, State { ..before, printed_notices: after.printed_notices })
    and every key: (Text, Int) {
      identical(after.printed_notices.row(key), before.printed_notices.row(key))
        or (after.printed_notices.row(key) is some(notice)
          and key.0 == id
          and key.1 == notice.lot.id
          and lots.has(notice.lot)
          and notice.charge == saved.charge_for(notice.lot))
    }
}

spec fn is_addressed_to(lot: Lot, to: Addressee) -> Bool {
  (to.owner, to.lot) == (lot.details.owner, lot.details.address)
    and to.postal_address == lot.details.postal_address
}

spec fn is_letter_for(saved: Petition, lot: Lot, letter: NoticeLetter) -> Bool {
  is_addressed_to(lot, letter.to)
    and letter.frontage == lot.details.frontage
    and letter.charge == saved.charge_for(lot)
}

fn chosen_lots(db: State, id: Str, saved: Petition, which: Selection) -> List<Lot> {
  claim if succeeds {
    every lot in result { saved.lots.has(lot) and lot.details.email is none }
  }

  chosen = saved.lots.filter(
    lot => lot.details.email is none and match which {
      :needed => needs_notice(db, id, saved, lot)
      :all => true
      :one(lot_id) => lot.id == lot_id
    }
  )

  if not chosen.is_empty() { return chosen }
  why: Text = match which {
    :needed => "No lot needs a notice."
    :all => "Every lot has an email address."
    :one(lot_id) => "{saved.lots[saved.position_of(lot_id)].details.address} has an email address."
  }

  fail calls.invalid("Nothing was printed. {why}")
}

fn describe_printing(letters: [NoticeLetter]) -> Text {
  lots: List<Text> = letters.map(letter => "{letter.to.lot} ({dollars(letter.charge)})")
  "Printed {letters.size.with_noun("notice", "notices")}: {lots.join("; ")}"
}

// ## Confirming that they're on paper

// A notice on the clerk's screen. Its code tells it from any other printing for that lot.
pub data ShownNotice { lot_id: Int, code: Text }

// The lot of an outdated notice may need no other, as when it has been claimed or removed.
pub data Outdated { lot_id: Int, needs_notice: Bool }

// Counts these notices as on paper, apart from those that are outdated, which it returns.
export mutation confirm_notices(
  clerk: Staff,
  edit db: State,
  edit tx: Tx,
  id: Text,
  shown: List<ShownNotice>,
) -> List<Outdated> {
  // No notice is counted without its own code.
  claim every key: (Text, Int) {
    db.printed_notices.row(key) == (old db).printed_notices.row(key) or any seen in shown {
      key == (id, seen.lot_id) and db.printed_notices.row(key)?.code_hash == codes.hash(seen.code)
    }
  }

  saved = open_petition(db, clerk, id)
  current = still_current(db, id, saved, shown)
  unconfirmed = current.filter(notice => not notice.is_on_paper)
  if not unconfirmed.is_empty() {
    put_on_paper(edit db, id, unconfirmed)
    history.record(edit db, tx, id, describe_confirming(unconfirmed))
  }

  outdated(db, id, saved, shown, current)
}

// Returns the saved notices that have these codes, and are for their lots as they stand.
fn still_current(db: State, id: Str, saved: Petition, shown: [ShownNotice]) -> List<PrintedNotice> {
  posted_to = saved.lots.filter(lot => lot.details.email is none)
  posted_to.filter_map(lot => current_notice(db, id, saved, lot)).filter(notice => {
    shown.any(seen => seen.lot_id == notice.lot.id and codes.hash(seen.code) == notice.code_hash)
  })
}

fn put_on_paper(edit db: State, id: Str, notices: [PrintedNotice]) {
  claim identical(db, State { ..old db, printed_notices: db.printed_notices })
  claim every key: (Text, Int) {
    identical(db.printed_notices.row(key), (old db).printed_notices.row(key))
      or any notice in notices {
        key == (id, notice.lot.id)
          and db.printed_notices.row(key) == PrintedNotice { ..notice, is_on_paper: true }
      }
  }

  for notice in notices {
    db.printed_notices.put((id, notice.lot.id), PrintedNotice { ..notice, is_on_paper: true })
  }
}

fn describe_confirming(notices: [PrintedNotice]) -> Text {
  addresses = notices.map(notice => Text(notice.lot.details.address))
  count = notices.size.with_noun("notice is", "notices are")
  "Confirmed that {count} on paper: {addresses.join("; ")}"
}

fn outdated(
  db: State,
  id: Str,
  saved: Petition,
  shown: [ShownNotice],
  current: [PrintedNotice],
) -> List<Outdated> {
  left_out = shown.filter(seen => not current.any(notice => notice.lot.id == seen.lot_id))
  left_out.map(seen => Outdated {
    lot_id: seen.lot_id,
    needs_notice: saved.lots.any(lot => lot.id == seen.lot_id and needs_notice(db, id, saved, lot)),
  })
}

// ## Result letters

// `charge` is none if the lot isn't charged.
pub data ResultLetter { to: Addressee, charge: Usd? }

// `at` is when the petition was certified or closed.
pub data ResultBatch { road: Text, stage: Stage, at: Moment, letters: List<ResultLetter> }

export query results(clerk: Staff, db: State, id: Text) -> ResultBatch {
  // Each letter is for a lot with no email address, and each such lot has one.
  claim if succeeds {
    db.petitions.row(id) is some(ended)
      and (every letter in result.letters {
        any i in 0..ended.lots.size { gives_result(ended, i, letter) }
      })
      and every i, lot in ended.lots {
        if lot.details.email is none {
          any letter in result.letters { gives_result(ended, i, letter) }
        }
      }
  }

  saved = access.petition(db, User.of_staff(clerk), id)
  at = match saved.stage {
    :certified(certificate) => certificate.at
    :closed(closure) => closure.at
    :draft | :open => fail calls.invalid("This petition has no result yet.")
  }

  var letters = List<ResultLetter>()
  for position, lot in saved.lots {
    if lot.details.email is not none { continue }
    is_charged = saved.stage is :certified(certificate) and certificate.stretch.has(position)
    charge = if is_charged { some(saved.charge_for(lot)) } else { none }
    letters.push(ResultLetter { to: addressee(lot), charge })
  }

  ResultBatch { road: saved.terms.road, stage: saved.stage, at, letters }
}

spec fn gives_result(saved: Petition, position: Int, letter: ResultLetter) -> Bool {
  lot = saved.lots.get(position) else return false
  is_paved = saved.stage is :certified(certificate)
    and certificate.stretch.from <= position < certificate.stretch.to
  lot.details.email is none
    and is_addressed_to(lot, letter.to)
    and if is_paved { letter.charge == saved.charge_for(lot) } else { letter.charge is none }
}
