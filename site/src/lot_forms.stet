// The forms that add and correct lots.
import editing { Draft }
import widgets/dialog
import widgets/toasts
import ../../src/lots
import ../../src/petition { Lot, LotDetails }
import ../../src/roads { Road }
import ./layout { Field }

pub view NewLotForm(id: Text) {
  var draft = Draft<LotDetails>.blank()

  <form
    class="card"
    edits={edit @draft}
    key={id}
    on.submit={
      await Server.lots.add(id, form)
      form.reset()
      Window.focus("new-address")
    }
  >
    <h2>"Add the next lot"</h2>
    <Field label="Address or parcel number" id="new-address" value={edit @draft.address} required/>
    <OwnerAndFrontageFields lot={edit @draft}/>
    <button>"Add lot"</button>
  </form>
}

pub view PasteLotsForm(id: Text) {
  <form
    class="card"
    key={id}
    on.submit={
      count = await Server.lots.paste(id, form)
      form.reset()
      toasts.show("Added {count.with_noun("lot", "lots")}.", kind: :success)
    }
  >
    <h2>"Or paste from a spreadsheet"</h2>
    <div class="field">
      <label>
        "Lots to add"
        <textarea
          name="text"
          rows="3"
          placeholder="12 Quarry Rd, Ann Lee, ann@example.com, 120"
          required
        ></textarea>
      </label>
      <small class="muted">
        "One lot to a line, in order: address, owner, email, frontage and, if there is one, postal address."
      </small>
    </div>
    <button>"Add these lots"</button>
  </form>
}

pub view CorrectLotDialog(road: Road, lot: Lot, on.close) {
  var draft = Draft.of(lot.details)

  <dialog.Dialog aria-label="Correct a lot" on.close={on.close()}>
    <form
      edits={edit @draft}
      key={lot.id}
      on.submit={
        await Server.lots.correct(road.id, lot.id, form)
        on.close()
      }
    >
      <h2>"Correct a lot"</h2>
      <Field label="Address or parcel number" value={edit @draft.address} required/>
      <OwnerAndFrontageFields lot={edit @draft}/>
      if road.lots.any(shown => shown.id == lot.id and shown.standing is :signed) {
        <p class="alert warning">
          "This lot is signed. If you change anything but its postal address, the signature will lapse, and its owner will have to answer again."
        </p>
      }
      <footer>
        <button type="button" on.click={on.close()}>"Cancel"</button>
        <button class="primary">"Save"</button>
      </footer>
    </form>
  </dialog.Dialog>
}

view OwnerAndFrontageFields(edit lot: Draft<LotDetails>) {
  <Field label="Owner" value={edit @lot.owner} required/>
  <Field
    label="Owner's email"
    hint="Only the person who signs in with this can answer for the lot."
    type="email"
    value={edit @lot.email}
  />
  <Field label="Frontage (feet)" inputmode="decimal" value={edit @lot.frontage} required/>
  <Field
    label="Postal address"
    hint="Only clerks see this. Without it, a notice is addressed to the lot."
    autocomplete="off"
    value={edit @lot.postal_address}
  />
}
