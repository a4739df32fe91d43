// "Changes since opening", on a petition and on its certificate.
import locale
import ../../share/measures { dollars, feet }
import ../../src/amendment { Change }
import ../../src/amendments { SinceOpening }

pub view AmendmentList(since: SinceOpening) {
  <div class="stack amendments">
    <h2>"Changes since opening"</h2>
    if not since.is_complete {
      <p class="muted">
        "This petition was opened before this list was kept, so it may have had changes that aren't shown. A clerk can look those up."
      </p>
    } else if since.amendments.is_empty() {
      <p class="muted">"The lots and the terms haven't changed."</p>
    }
    if not since.amendments.is_empty() {
      <ol class="list">
        for number, edited in since.amendments key number {
          <li>
            <div>
              for part, change in edited.changes key part {
                <div class="amendment">{describe(change)}</div>
              }
              <small>"{locale.moment_date(edited.at, :long)}, by {edited.clerk}"</small>
            </div>
          </li>
        }
      </ol>
    }
  </div>
}

fn describe(change: Change) -> Text {
  match change {
    :added(lot, owner, frontage) => "Added {lot} ({owner}, {feet(frontage)})"
    :removed(lot, owner, frontage) => "Removed {lot} ({owner}, {feet(frontage)})"
    :moved(lot, from, to) => "Moved {lot} from place {from} to place {to}"
    :address(was, now) => "Changed the address of {was} to {now}"
    :owner(lot, was, now) => "Changed the owner of {lot} from {was} to {now}"
    :frontage(lot, was, now) => "Changed the frontage of {lot} from {feet(was)} to {feet(now)}"
    :email(lot) => "Changed the email address for {lot}"
    :postal_address(lot) => "Changed the postal address for {lot}"
    :cost(was, now) => "Changed the cost from {dollars(was)} to {dollars(now)} a foot"
    :note => "Changed the note to owners"
  }
}
