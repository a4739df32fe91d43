// One petition.
import ../../share/measures { dollars, percent }
import ../../src/roads
import ./layout { Shell }
import ./lots_editor { LotsEditor }

view PetitionScreen(id: Text) at "/petitions/{id}" in Shell {
  live road = await Server.roads.one(id)
  live terms = @road.terms

  <title>{@terms.road}</title>
  <header>
    <hgroup>
      <h1>{@terms.road}</h1>
      <p>
        "{dollars(@terms.cost_per_foot)} a foot · {percent(@terms.required_share)} support required"
      </p>
    </hgroup>
  </header>
  <LotsEditor road={@road}/>
}
