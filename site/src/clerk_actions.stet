// The buttons that move a petition from one stage to the next.
import calls { Seen }
import icons { Icon }
import router
import widgets/dialog
import ../../share/measures { dollars, feet, percent, share_of }
import ../../share/stretch { Stretch }
import ../../src/certifying { Proposal }
import ../../src/petitions { Progress }
import ../../src/roads { Road }
import ./figures { end_addresses, total_charge }
import ./terms_forms { TermsDialog }

pub view ClerkActions(road: Road) {
  live decision = calls.deciding_on(road.revision)
  live closing = calls.deciding_on(Progress { revision: road.revision, stretch: road.stretch })
  var is_editing = false
  var is_closing = false

  fn open() {
    question = "Open {road.terms.road} for signatures?"
    detail: Text = "Each owner will be emailed their estimated charge, and can then sign or decline. You can print notices for those with no email address under Edit lots. The road's name and the {percent(road.terms.required_share)} share can't be changed after this."
    if await dialog.confirm(question, detail: detail, accept: "Open it") {
      await Server.petitions.open(road.id, @decision.seen)
    }
  }

  fn delete_draft() {
    question = "Delete the draft for {road.terms.road}?"
    if await dialog.confirm(question, accept: "Delete", is_destructive: true) {
      await Server.petitions.delete_draft(road.id, @decision.seen)
      router.replace("/")
    }
  }

  // The proposal is made before the question is asked, so it's the one that the question describes.
  fn certify() {
    found = copy (road.stretch else return)
    proposal = Proposal { revision: road.revision, stretch: found }
    question = "Certify {feet(found.frontage)} of {road.terms.road}?"
    if await dialog.confirm(question, detail: consequences(road, found), accept: "Certify") {
      // allow(unchecked-edit): the question names the stretch, and the server says what has changed.
      await Server.certifying.certify(road.id, Seen.of(proposal))
    }
  }

  <div class="row">
    if road.stage is :draft | :open {
      <button on.click={@is_editing = true}>"Edit terms"</button>
    }
    if road.stage is :draft {
      <button on.click={await delete_draft()}>"Delete draft"</button>
      <button class="primary" on.click={await open()}>"Open for signatures"</button>
    }
    if road.stage is :open {
      <button on.click={@is_closing = true}>"Close petition"</button>
      <button class="primary" disabled={road.stretch is none} on.click={await certify()}>
        <Icon name={icons.stamp}/>
        "Certify the stretch"
      </button>
    }
  </div>
  if @is_editing {
    <TermsDialog road={road} on.close={@is_editing = false}/>
  }
  if @is_closing {
    <CloseDialog road={road} seen={@closing.seen} on.close={@is_closing = false}/>
  }
}

fn consequences(road: Road, found: Stretch) -> Text {
  support = percent(share_of(found.signed, found.frontage))
  total = dollars(total_charge(road, found))
  "{found.lot_numbers()} ({end_addresses(road, found)}), with {support} support, will be charged an estimated {total} in all. This ends the petition, and can't be undone."
}

view CloseDialog(road: Road, seen: Seen<Progress>, on.close) {
  <dialog.Dialog aria-label="Close the petition" on.close={on.close()}>
    <form
      on.submit={
        await Server.petitions.close(road.id, seen, form)
        on.close()
      }
    >
      <h2>"Close the petition without paving?"</h2>
      <p class="muted">"Nobody will be charged. This can't be undone."</p>
      if road.stretch is some(found) {
        <p class="alert warning">"{feet(found.frontage)} qualifies now, and won't be paved."</p>
      }
      <div>
        <label>
          "Reason, which the owners will see" <textarea name="reason" required autofocus></textarea>
        </label>
      </div>
      <footer>
        <button type="button" on.click={on.close()}>"Cancel"</button>
        <button class="danger">"Close it"</button>
      </footer>
    </form>
  </dialog.Dialog>
}
