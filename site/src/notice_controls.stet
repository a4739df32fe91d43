// Where a clerk sees which lots need a notice, and prints them.
import icons { Icon }
import locale
import widgets/dialog
import ../../src/letters { NoticeStatus, Selection }

// A second printing would take the first one's place on the screen.
live is_printing = not Server.letters.print_notices.pending.is_empty()

pub view NoticeBar(statuses: List<NoticeStatus>, on.print: Selection) {
  live needed = statuses.count(status => status.printed_at is none)

  fn print_all() {
    if await may_cancel_codes("Print all the notices?") { await on.print(:all) }
  }

  <div class="alert row notice-bar" class.warning={@needed > 0}>
    <span>
      if @needed == 0 {
        "Every lot with no email address has a notice."
      } else {
        "{@needed.with_noun("lot needs", "lots need")} a notice by post."
      }
    </span>
    <button class="end" disabled={@needed == 0 or @is_printing} on.click={await on.print(:needed)}>
      <Icon name={icons.printer}/>
      "Print needed notices"
    </button>
    <button disabled={@is_printing} on.click={await print_all()}>"Print all notices"</button>
  </div>
}

pub view LotNotice(status: NoticeStatus, address: Str, on.print: Selection) {
  fn print() {
    if status.printed_at is none or await may_cancel_codes("Print {address}'s notice again?") {
      await on.print(:one(status.lot_id))
    }
  }

  <div class="row lot-notice">
    if status.printed_at is some(at) {
      <span class="badge">"Notice printed {locale.moment_date(at, :long)}"</span>
    } else {
      <span class="badge warning">"Needs a notice"</span>
    }
    <button
      class="ghost small"
      aria-label="Print a notice for {address}"
      disabled={@is_printing}
      on.click={await print()}
    >
      <Icon name={icons.printer}/>
      "Print"
    </button>
  </div>
}

fn may_cancel_codes(question: Str) -> Bool {
  detail = "A new notice cancels the code on the lot's earlier one, even if that has been posted."
  await dialog.confirm(question, detail: detail, accept: "Print")
}
