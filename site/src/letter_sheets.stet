// The letters that a clerk posts, one to a sheet.
import icons { Icon }
import locale
import ../../share/measures { dollars, feet, percent }
import ../../src/letters {
  Addressee, NoticeBatch, NoticeLetter, Outdated, ResultBatch, ResultLetter, ShownNotice,
}

// This takes the petition's place, so that nothing else is printed.
pub view NoticeSheets(id: Text, batch: NoticeBatch, on.close) {
  var outdated: List<Outdated> = []

  fn confirm() {
    shown = batch.letters.map(letter => ShownNotice { lot_id: letter.lot_id, code: letter.code })
    @outdated = await Server.letters.confirm_notices(id, shown)
    if @outdated.is_empty() { await on.close() }
  }

  task open_print_dialog {
    _ = await Window.next_frame()
    Window.print()
  }

  if not @outdated.is_empty() {
    <OutdatedNotices batch={batch} outdated={@outdated} on.close={on.close()}/>
    return
  }
  <div class="stack screen-only">
    <div class="row">
      <h1>"{batch.letters.size.with_noun("notice", "notices")} to post"</h1>
      <button
        class="end"
        disabled={not Server.letters.confirm_notices.pending.is_empty()}
        on.click={on.close()}
      >
        "Leave without confirming"
      </button>
      <button on.click={Window.print()}><Icon name={icons.printer}/>"Print"</button>
      <button class="primary" on.click={await confirm()}>"They're on paper"</button>
    </div>
    <p class="alert warning">
      "These don't count until you confirm that they're all on paper. Their codes can't be shown again once you leave this screen."
    </p>
  </div>
  <div class="letters">
    for letter in batch.letters key letter.code { <NoticeSheet batch={batch} letter={letter}/> }
  </div>
}

view OutdatedNotices(batch: NoticeBatch, outdated: List<Outdated>, on.close) {
  <div class="stack outdated">
    <h1>
      "{batch.letters.size - outdated.size} of {batch.letters.size.with_noun("notice", "notices")} counted"
    </h1>
    <p class="alert warning" role="alert">
      "A reprint, a new cost or a change to the lot has outdated the notices below. They weren't counted, so don't post them."
    </p>
    <ul>
      for letter in batch.letters key letter.lot_id {
        found = outdated.first_where(notice => notice.lot_id == letter.lot_id) else continue
        <li>
          {letter.to.lot}
          if found.needs_notice { ", which still needs a notice" } else { ", which needs no other" }
        </li>
      }
    </ul>
    <div class="row"><button class="primary" on.click={on.close()}>"Done"</button></div>
  </div>
}

// The note comes last, so that a long one can't push the code off the sheet that has the address.
view NoticeSheet(batch: NoticeBatch, letter: NoticeLetter) {
  live terms = batch.terms

  <Letter to={letter.to} road={@terms.road} at={batch.at}>
    <h2>"Notice of a petition to pave {@terms.road}"</h2>
    <p>
      "An unbroken stretch of the road qualifies for paving if the owners of {percent(@terms.required_share)} of its frontage sign. The clerk certifies the longest, and every lot in it is charged."
    </p>
    <dl>
      <dt>"Your lot"</dt><dd>{letter.to.lot}</dd>
      <dt>"Frontage"</dt><dd>{feet(letter.frontage)}</dd>
      <dt>"Cost per foot"</dt><dd>{dollars(@terms.cost_per_foot)}</dd>
      <dt>"Estimated charge"</dt><dd><strong>{dollars(letter.charge)}</strong></dd>
    </dl>
    <p>
      <strong>"Silence counts as no, and your lot can still be charged"</strong>
      " if it's in the stretch, whether or not you sign."
    </p>
    <h3>"To sign or decline"</h3>
    <ol>
      <li>"Go to " <strong>{batch.site_url}</strong></li>
      <li>
        "Sign in, or create an account with your email address and the code that's emailed to it."
      </li>
      <li>"On your home page, enter the code below under “Claim a lot”."</li>
      <li>"Choose Sign or Decline. Claiming the lot doesn't sign for it."</li>
    </ol>
    <p class="code">{letter.code}</p>
    <p>
      "Keep this code to yourself, since whoever enters it can answer for your lot. It works once, while the petition is open, and replaces any earlier one. If it's refused, please contact the county tax clerk's office."
    </p>
    if not @terms.description.is_blank() {
      <h3>"A note from the clerk"</h3>
      <p class="description">{@terms.description}</p>
    }
  </Letter>
}

pub view ResultSheet(results: ResultBatch, letter: ResultLetter) {
  <Letter to={letter.to} road={results.road} at={results.at}>
    <h2>"Result of the petition to pave {results.road}"</h2>
    if results.stage is :certified(certificate) {
      <p>"The clerk has certified {feet(certificate.stretch.frontage)} of the road for paving."</p>
    } else if results.stage is :closed(closure) {
      <p>"The clerk has closed the petition with nothing paved: {closure.reason}"</p>
    }
    <p>
      <strong>
        if letter.charge is some(charge) {
          "{letter.to.lot} is in the stretch, and is charged an estimated {dollars(charge)}."
        } else {
          "{letter.to.lot} isn't charged."
        }
      </strong>
    </p>
  </Letter>
}

view Letter(to: Addressee, road: Str, at: Moment, children: view()) {
  <article class="card letter">
    <p class="muted">"From the county tax clerk, {locale.moment_date(at, :long)}"</p>
    <address>
      <div>{to.owner}</div>
      if to.postal_address is some(address) {
        <div>{address}</div>
      } else {
        <div>{to.lot}</div>
        <div>{road}</div>
      }
    </address>
    children()
  </article>
}
