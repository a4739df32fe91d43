// The forms for a petition's terms.
import editing { Draft }
import router
import widgets/dialog
import ../../src/petition { Terms }
import ../../src/petitions
import ../../src/roads { Road }
import ./layout { Field }

pub view NewPetitionDialog(on.close) {
  var draft = Draft<Terms>.blank()

  <dialog.Dialog aria-label="New petition" on.close={on.close()}>
    <form
      edits={edit @draft}
      key={1}
      on.submit={
        id = await Server.petitions.create(form)
        router.push("/petitions/{id}?tab=lots")
      }
    >
      <h2>"New petition"</h2>
      <TermsFields terms={edit @draft}/>
      <footer>
        <button type="button" on.click={on.close()}>"Cancel"</button>
        <button class="primary">"Start the petition"</button>
      </footer>
    </form>
  </dialog.Dialog>
}

pub view TermsDialog(road: Road, on.close) {
  var draft = Draft.of(road.terms)

  <dialog.Dialog aria-label="Edit the terms" on.close={on.close()}>
    <form
      edits={edit @draft}
      key={road.id}
      on.submit={
        await Server.petitions.set_terms(road.id, form)
        on.close()
      }
    >
      <h2>"Edit the terms"</h2>
      <TermsFields terms={edit @draft} is_open={road.stage is not :draft}/>
      signatures = road.lots.count(lot => lot.standing is :signed)
      if signatures > 0 and @draft.cost_per_foot.value() != road.terms.cost_per_foot {
        <p class="alert warning">
          "A new cost changes every charge, so {signatures.with_noun("signature", "signatures")} will lapse, and the owners will have to answer again."
        </p>
      }
      <footer>
        <button type="button" on.click={on.close()}>"Cancel"</button>
        <button class="primary">"Save"</button>
      </footer>
    </form>
  </dialog.Dialog>
}

view TermsFields(edit terms: Draft<Terms>, is_open: Bool = false) {
  <p class="muted">
    if is_open {
      "The road's name and the support required were locked when the petition was opened."
    } else {
      "The road's name and the support required will be locked when you open the petition."
    }
  </p>
  <Field label="Road" value={edit @terms.road} required readonly={is_open} autofocus/>
  <div class="field-pair">
    <Field
      label="Cost per foot ($)"
      hint="For each foot of frontage."
      inputmode="decimal"
      value={edit @terms.cost_per_foot}
      required
    />
    <Field
      label="Support required (%)"
      hint="Of the stretch's frontage."
      inputmode="decimal"
      value={edit @terms.required_share}
      required
      readonly={is_open}
    />
  </div>
  <div>
    <label>
      "Note to owners (optional)"
      <textarea rows="3" value={edit @terms.description}></textarea>
    </label>
  </div>
}
