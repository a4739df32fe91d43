// Takes over the queue of a release that didn't keep track of which lots were unmailed.
import server/backend { Tx }
import server/jobs { Queue }
import server/rules as server_rules
import ./mail_queue { OwnerMail, OwnerMails }
import ./state { database, State }
import ./unmailed

// Its mail counts as sent, unless it's still queued.
pub fn mark_older_mail() {
  if database.state().has_marked_older_mail { return }
  for id in database.state().petitions.all().keys() {
    database.change(server_rules.no_caller(), (db, tx) => mark_queued(edit db, edit tx, id))
  }

  database.change(server_rules.no_caller(), (db, _) => { db.has_marked_older_mail = true })
}

fn mark_queued(edit db: State, edit tx: Tx, id: Str) {
  saved = db.petitions.get(id) else return
  if saved.stage is not :open { return }
  asking = requeue(edit tx, id).filter(queued => queued.topic.asks())
  asked = saved.lots.filter(lot => asking.any(queued => lot.owner_email() == queued.email))
  unmailed.mark(edit db, id, asked)
}

// Returns a petition's queued mail, including what was given up, and starts its tries afresh. A
// queue only shows its first job, so they all have to be taken out to be seen.
fn requeue(edit tx: Tx, id: Str) -> List<OwnerMail> {
  OwnerMails {}.retry_now_for(edit tx, id)
  var waiting = List<OwnerMail>()
  while OwnerMails {}.first_for(tx, id) is some(job) {
    OwnerMails {}.cancel(edit tx, job)
    waiting.push(job.value)
  }

  for queued in waiting { OwnerMails {}.add(edit tx, id, queued) }
  waiting
}
