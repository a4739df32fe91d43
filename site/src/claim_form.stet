// Where an owner enters the code from a notice.
import router
import ../../src/claiming
import ./layout { Field }

pub view ClaimForm() {
  <form
    class="card short-form"
    data-never-store=""
    on.submit={
      id = await Server.claiming.claim_lot(form)
      router.push("/petitions/{id}")
    }
  >
    <h2>"Claim a lot"</h2>
    <Field
      label="Code from your notice"
      hint="If you've had a notice by post, its code makes the lot yours to answer for."
      name="code"
      autocomplete="off"
      autocapitalize="characters"
      spellcheck="false"
      required
    />
    <button>"Claim the lot"</button>
  </form>
}
