// Every change that a clerk makes to a petition is saved here, along with what has to follow it.
import server/backend { Tx }
import ./account
import ./amendment { Amendment, Change }
import ./history
import ./mail_queue
import ./petition { Petition }
import ./state { State }

// `what` describes the change for the history, which begins when the petition is opened.
// `listed` is what owners are shown of an edit to its lots or terms.
pub fn save(
  edit db: State,
  edit tx: Tx,
  id: Str,
  changed: Petition,
  what: Str,
  listed: List<Change> = [],
) {
  claim succeeds and db.petitions.row(id) == changed

  earlier = db.petitions.get(id) else panic("it was read to be changed")
  db.petitions.put(id, changed)
  if changed.stage is :draft { return }
  history.record(edit db, tx, id, what)
  clerk = account.name_of(db, tx.user_id)
  if not listed.is_empty() {
    number = db.amendments.count_under(id)
    db.amendments.insert((id, number), Amendment { at: tx.now, clerk, changes: listed })
  }

  mail_queue.add_for_change(edit db, edit tx, id, earlier, changed, clerk)
}
