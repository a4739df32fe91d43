// The buttons that move a petition from one stage to the next.
import calls
import router
import widgets/dialog
import ../../src/petitions
import ../../src/roads { Road }
import ./terms_forms { TermsDialog }

pub view ClerkActions(road: Road) {
  live decision = calls.deciding_on(road.revision)
  var is_editing = false

  fn open() {
    question = "Open {road.terms.road} for signatures?"
    detail = "Its owners will see the lots and their estimated charges, and can sign or decline."
    if await dialog.confirm(question, detail: detail, accept: "Open it") {
      await Server.petitions.open(road.id, @decision.seen)
    }
  }

  fn delete_draft() {
    question = "Delete the draft for {road.terms.road}?"
    if await dialog.confirm(question, accept: "Delete", is_destructive: true) {
      await Server.petitions.delete_draft(road.id, @decision.seen)
      router.replace("/")
    }
  }

  <div class="row">
    <button class="ghost" on.click={@is_editing = true}>"Edit terms"</button>
    if road.stage is :draft {
      <button class="ghost" on.click={await delete_draft()}>"Delete draft"</button>
      <button class="primary" on.click={await open()}>"Open for signatures"</button>
    }
  </div>
  if @is_editing {
    <TermsDialog road={road} on.close={@is_editing = false}/>
  }
}
