// The first screen lists every petition for a clerk, and an owner's own roads for anyone else.
import icons { Icon }
import ../../src/account
import ../../src/roads { Road }
import ./claim_form { ClaimForm }
import ./labels { StageBadge, TermsLine }
import ./layout { Shell }
import ./road_map { RoadMap }
import ./stretch_card { headline }
import ./terms_forms { NewPetitionDialog }

view Home() at "/" in Shell {
  live listed = await Server.roads.list()
  live is_clerk = await Server.account.is_clerk()
  var is_starting = false

  <header>
    <h1>"Petitions"</h1>
    if @is_clerk {
      <button class="primary" on.click={@is_starting = true}>
        <Icon name={icons.plus}/>
        "New petition"
      </button>
    }
  </header>
  if @listed.is_empty() { <NoPetitions is_clerk={@is_clerk}/> }
  for road in @listed { <RoadCard road={road}/> }
  if not @is_clerk { <ClaimForm/> }
  if @is_starting { <NewPetitionDialog on.close={@is_starting = false}/> }
}

view NoPetitions(is_clerk: Bool) {
  <div class="empty">
    <Icon name={icons.route}/>
    if is_clerk {
      <h2>"There are no petitions yet"</h2>
      <p>"Start one, list the lots along the road, and then open it for signatures."</p>
    } else {
      <h2>"No petition lists a lot of yours"</h2>
      <p>
        "Lots are matched by email address. If your road has a petition, enter the code from your notice below, or ask the county tax clerk to list the address that you sign in with."
      </p>
    }
  </div>
}

view RoadCard(road: Road) {
  <article class="card stack road-card">
    <hgroup>
      <div class="row">
        <h2><a href="/petitions/{road.id}">{road.terms.road}</a></h2>
        <StageBadge stage={road.stage}/>
      </div>
      <TermsLine terms={road.terms}/>
    </hgroup>
    if not road.lots.is_empty() {
      <RoadMap road={road}/>
      <div class="row">
        <strong>{headline(road)}</strong>
        waiting =
          road.lots.count(lot => lot.ballot is not none and lot.standing is :silent | :lapsed)
        if waiting > 0 {
          <a class="button primary end" href="/petitions/{road.id}">
            "Answer for {if waiting == 1 { "your lot" } else { "{waiting} lots" }}"
          </a>
        }
      </div>
    }
  </article>
}
