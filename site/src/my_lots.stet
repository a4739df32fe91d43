// An owner's own lots, with their charges and the buttons to answer.
import calls { Seen }
import widgets/dialog
import ../../share/measures { dollars, feet }
import ../../src/answers { Choice }
import ../../src/roads { Road, RoadLot }
import ./figures { is_in_stretch, stretch_if_signed }
import ./labels { StandingBadge }

pub view MyLots(road: Road) {
  <div class="my-lots">
    for position, lot in road.lots if lot.is_mine {
      <MyLot road={road} lot={lot} position={position}/>
    }
  </div>
}

view MyLot(road: Road, lot: RoadLot, position: Size) {
  <article class="card my-lot" aria-label="Your lot at {lot.address}">
    <div class="stack">
      <div class="row">
        <h2>"Your lot at {lot.address}"</h2>
        <StandingBadge standing={lot.standing}/>
      </div>
      if lot.standing is :lapsed and lot.ballot is not none {
        <p class="alert warning">
          "After you signed, the clerk changed this lot or the cost, or your account was disabled, so your signature no longer counts."
        </p>
      }
      <p class="outlook">{outlook(road, position)}</p>
      if lot.ballot is not none {
        <p class="muted">
          "You can change your answer until the clerk certifies a stretch. Every lot in that is charged, whether or not its owner signed."
        </p>
      }
    </div>
    <div class="estimate">
      if road.stage is :certified(_) | :closed(_) and not is_in_stretch(road, position) {
        <span class="muted">"Your charge"</span>
        <strong>"None"</strong>
      } else {
        <span class="muted">"Your estimated charge"</span>
        <strong>{dollars(lot.charge)}</strong>
        <span class="muted">"{feet(lot.frontage)} × {dollars(road.terms.cost_per_foot)}"</span>
      }
      <AnswerButtons lot={lot}/>
    </div>
  </article>
}

// Says whether the lot would be charged, and what difference its signature would make.
fn outlook(road: Road, position: Size) -> Text {
  lot = road.lots[position]
  place = if is_in_stretch(road, position) { "is in" } else { "is outside" }
  now: Text = match road.stage {
    :certified(_) => "Your lot {place} the certified stretch."
    :closed(_) => "This petition is closed."
    _ if road.stretch is none => "No stretch qualifies yet."
    else => "Your lot {place} the stretch that qualifies now."
  }

  if lot.ballot is none or lot.standing is :signed { return now }
  found = stretch_if_signed(road, lot.id) else return now
  is_just_as_long = is_in_stretch(road, position) and road.stretch?.frontage == found.frontage
  if is_just_as_long or not found.has(position) { return now }
  "{now} If you sign, {feet(found.frontage)} will qualify, including your lot."
}

// This stays when the petition ends, so that someone who is still deciding is told that it's too
// late.
view AnswerButtons(lot: RoadLot) {
  // The ballot is copied before the question is asked, so it has the charge that the question
  // names, even if a new one arrives meanwhile.
  fn answer(choice: Choice) {
    ballot = copy (lot.ballot else return)
    is_sure = match choice {
      :signed => await dialog.confirm(
        "Sign for {lot.address}?",
        detail: "You're asking the county to pave the road, at an estimated charge of {dollars(ballot.charge)} to this lot.",
        accept: "Sign the petition",
      )
      :withdrawn => await dialog.confirm(
        "Withdraw your signature?",
        detail: "{lot.address} will count as a no. You can sign again while the petition is open.",
        accept: "Withdraw it",
        is_destructive: true,
      )
      :declined => true
    }

    // allow(unchecked-edit): the question names the charge, and the server says what has changed.
    if is_sure { await Server.answers.give(Seen.of(ballot), choice) }
  }

  <div class="row" hidden={lot.ballot is none}>
    if lot.standing is :signed {
      <button aria-label="Withdraw signature for {lot.address}" on.click={await answer(:withdrawn)}>
        "Withdraw signature"
      </button>
    } else {
      <button class="primary" aria-label="Sign for {lot.address}" on.click={await answer(:signed)}>
        "Sign"
      </button>
      if lot.standing is not :declined {
        <button aria-label="Decline for {lot.address}" on.click={await answer(:declined)}>
          "Decline"
        </button>
      }
    }
  </div>
}
