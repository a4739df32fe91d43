// The button that copies the lots that an ended petition didn't charge, and shows what it made.
import router
import widgets/dialog
import ../../src/petitions
import ../../src/roads { Road }
import ./figures { address_range, has_uncharged_lots }
import ./stretch_card { headline }

pub view DraftRest(road: Road) {
  var made: List<Text> = []

  fn draft_rest() {
    ids = await Server.petitions.draft_rest(road.id)
    if ids is [id] { router.push("/petitions/{id}") } else { @made = ids }
  }

  if has_uncharged_lots(road) {
    <button on.click={await draft_rest()}>"Draft the rest"</button>
  }
  if not @made.is_empty() {
    <dialog.Dialog aria-label="Two drafts were made" on.close={@made = []}>
      <div class="stack">
        <h2>"Two drafts were made"</h2>
        <p class="muted">
          "A stretch can't skip the certified lots, so each side of them has its own draft. Both are on your list of petitions."
        </p>
        <ul class="list made-drafts">
          for id in @made { <MadeDraft id={id}/> }
        </ul>
        <footer><button on.click={@made = []}>"Done"</button></footer>
      </div>
    </dialog.Dialog>
  }
}

view MadeDraft(id: Text) {
  live loaded = Server.roads.one(id)

  draft = @loaded else return

  <li>
    <div>
      <a href="/petitions/{id}">
        if draft.lots.is_empty() { {draft.terms.road} } else { {address_range(draft.lots)} }
      </a>
      <small>{headline(draft)}</small>
    </div>
  </li>
}
