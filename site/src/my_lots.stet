// An owner's own lots, with their charges and the buttons to answer.
import calls { Seen }
import widgets/dialog
import ../../share/measures { dollars, feet }
import ../../src/answers { Choice }
import ../../src/roads { Road, RoadLot }
import ./labels { StandingBadge }

pub view MyLots(road: Road) {
  <div class="my-lots">
    for position, lot in road.lots if lot.is_mine {
      <MyLot road={road} lot={lot} position={position}/>
    }
  </div>
}

view MyLot(road: Road, lot: RoadLot, position: Size) {
  <article class="card my-lot" aria-label="Your lot at {lot.address}">
    <div class="stack">
      <div class="row">
        <h2>"Your lot at {lot.address}"</h2>
        <StandingBadge standing={lot.standing}/>
      </div>
      if lot.standing is :lapsed {
        <p class="alert warning">
          "The clerk changed this lot or the cost after you signed, so your signature no longer counts."
        </p>
      }
      <p class="muted">
        "Every lot in the certified stretch is charged, whether or not its owner signed. You can change your answer until then."
      </p>
    </div>
    <div class="estimate">
      <span class="muted">"Your estimated charge"</span>
      <strong>{dollars(lot.charge)}</strong>
      <span class="muted">"{feet(lot.frontage)} × {dollars(road.terms.cost_per_foot)}"</span>
      if lot.ballot is not none { <AnswerButtons lot={lot}/> }
    </div>
  </article>
}

view AnswerButtons(lot: RoadLot) {
  // The ballot is copied before the question is asked, so it has the charge that the question
  // names, even if a new one arrives meanwhile.
  fn answer(choice: Choice) {
    ballot = copy (lot.ballot else return)
    is_sure = match choice {
      :signed => await dialog.confirm(
        "Sign for {lot.address}?",
        detail: "You're asking the county to pave the road, at an estimated charge of {dollars(ballot.charge)} to this lot.",
        accept: "Sign the petition",
      )
      :withdrawn => await dialog.confirm(
        "Withdraw your signature?",
        detail: "{lot.address} will count as a no. You can sign again while the petition is open.",
        accept: "Withdraw it",
        is_destructive: true,
      )
      :declined => true
    }

    if is_sure { await Server.answers.give(Seen.of(ballot), choice) }
  }

  <div class="row">
    if lot.standing is :signed {
      <button aria-label="Withdraw signature for {lot.address}" on.click={await answer(:withdrawn)}>
        "Withdraw signature"
      </button>
    } else {
      <button class="primary" aria-label="Sign for {lot.address}" on.click={await answer(:signed)}>
        "Sign"
      </button>
      if lot.standing is not :declined {
        <button aria-label="Decline for {lot.address}" on.click={await answer(:declined)}>
          "Decline"
        </button>
      }
    }
  </div>
}
