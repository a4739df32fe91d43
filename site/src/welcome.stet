// What a visitor sees: the idea, a drawing of it, and the sign-in form.
import icons { Icon }
import ../../share/measures { Frontage }
import ../../share/stretch { Stretch }
import ../../src/petition { Terms }
import ../../src/roads { Road, RoadLot }
import ./road_map { RoadMap }
import ./sign_in { SignInForm }

pub view Welcome() {
  <main class="welcome">
    <div class="stack">
      <p class="road-sign"><Icon name={icons.signpost}/>"Pave Our Stretch"</p>
      <h1>"It doesn't take the whole road to agree."</h1>
      <p class="lead">
        "See what paving would cost your lot, and sign or decline. We find the longest unbroken stretch with enough support, and the county tax clerk certifies it."
      </p>
      <div class="example" inert><RoadMap road={example_road()}/></div>
    </div>
    <SignInForm/>
  </main>
}

fn example_road() -> Road {
  frontages: List<Frontage> = [240, 130, 110, 150, 120, 260]
  lots = List.filled_by(frontages.size, position => RoadLot {
    id: position,
    address: "",
    owner: "",
    frontage: frontages[position],
    charge: 0,
    standing: if position is 1 | 3 | 4 { :signed } else { :not_signed },
    is_mine: false,
    ballot: none,
  })

  Road {
    id: "",
    revision: 0,
    terms: Terms { road: "a road", description: "", cost_per_foot: 40, required_share: 60 },
    stage: :open,
    lots,
    stretch: Stretch { from: 1, to: 5, frontage: 510, signed: 400 },
  }
}
