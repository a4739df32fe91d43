// Where a clerk lists the lots and puts them in order.
import calls
import icons { Icon }
import extra/sortable { Sortable }
import widgets/dialog
import ../../share/measures { feet }
import ../../src/letters { NoticeStatus, Selection }
import ../../src/lots
import ../../src/petition { Lot }
import ../../src/roads { Road }
import ./lot_forms { CorrectLotDialog, NewLotForm, PasteLotsForm }
import ./notice_controls { LotNotice, NoticeBar }

pub view LotsEditor(road: Road, on.print: Selection) {
  live saved = Server.lots.list(road.id)
  live notices = Server.letters.statuses(road.id)

  <div class="columns lots-editor">
    <div class="wide stack">
      <h2>"Lots, in order along the road"</h2>
      if (@saved, @notices) is (some(listed), some(statuses)) {
        if not statuses.is_empty() {
          <NoticeBar statuses={statuses} on.print={await on.print(value)}/>
        }
        <LotList road={road} saved={listed} statuses={statuses} on.print={await on.print(value)}/>
      }
    </div>
    <div class="stack"><NewLotForm id={road.id}/><PasteLotsForm id={road.id}/></div>
  </div>
}

view LotList(road: Road, saved: List<Lot>, statuses: List<NoticeStatus>, on.print: Selection) {
  // A lot stays where it was dropped while the move is being saved.
  live in_order = {
    var moved = copy saved
    for call in Server.lots.move.pending {
      position = moved.find_where(lot => lot.id == call.args.lot_id) else continue
      lot = moved.remove(position)
      moved.insert(moved.find_where(next => call.args.before_id == next.id) else moved.size, lot)
    }

    moved
  }

  live unmailed = Server.lots.unmailed(road.id)
  var correcting_id: Int? = none

  if saved.is_empty() {
    <p class="empty">"No lots are listed yet. Start at one end of the road, and skip none."</p>
  } else {
    <p class="muted">
      "{saved.size.with_noun("lot", "lots")} and {feet(saved.sum(lot => lot.details.frontage))} in all. Drag a lot by its handle to move it."
    </p>
    <Sortable
      items={@in_order}
      id={lot => lot.id}
      name={lot => lot.details.address}
      label="Lots in order"
      by_handle_only={true}
      on.move={Server.lots.move(road.id, value.id, value.before)}
    >
      view row(lot) {
        number = (@in_order.find_where(other => other.id == lot.id) else 0) + 1
        <LotRow road={road} lot={lot} number={number} on.correct={@correcting_id = lot.id}>
          if @unmailed is some(ids) and ids.has(lot.id) {
            <div class="lot-notice"><span class="badge warning">"Mail not sent"</span></div>
          }
          if statuses.first_where(status => status.lot_id == lot.id) is some(status) {
            <LotNotice
              status={status}
              address={lot.details.address}
              on.print={await on.print(value)}
            />
          }
        </LotRow>
      }
    </Sortable>
  }

  if saved.first_where(lot => @correcting_id == lot.id) is some(lot) {
    <CorrectLotDialog road={road} lot={lot} on.close={@correcting_id = none}/>
  }
}

view LotRow(road: Road, lot: Lot, number: Int, children: view(), on.correct) {
  live details = lot.details
  live decision = calls.deciding_on(lot)

  fn remove() {
    detail = "The lots on either side of it will count as neighbors."
    question = "Remove {@details.address}?"
    if await dialog.confirm(question, detail: detail, accept: "Remove", is_destructive: true) {
      await Server.lots.remove(road.id, @decision.seen)
    }
  }

  <div class="lot-row">
    <span class="lot-number">"{number}"</span>
    <div>
      <strong>{@details.address}</strong>
      <small>
        "{@details.owner} · "
        if @details.email is some(email) {
          "{email}"
        } else {
          <span class="warning">"no email, so can't sign"</span>
        }
      </small>
      if @details.postal_address is some(address) { <small>"Post to {address}"</small> }
      children()
    </div>
    <span class="number">{feet(@details.frontage)}</span>
    <button class="ghost icon" aria-label="Correct {@details.address}" on.click={on.correct()}>
      <Icon name={icons.pencil}/>
    </button>
    <button class="ghost icon" aria-label="Remove {@details.address}" on.click={await remove()}>
      <Icon name={icons.trash_2}/>
    </button>
  </div>
}
