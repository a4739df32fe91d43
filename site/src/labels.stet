// The words and badges that several screens share.
import ../../share/measures { dollars, percent }
import ../../src/petition { Terms }
import ../../src/roads { Stage }

pub view StageBadge(stage: Stage) {
  match stage {
    :draft => <span class="badge stage">"Draft"</span>
    :open => <span class="badge stage warning">"Taking signatures"</span>
  }
}

pub view TermsLine(terms: Terms) {
  <p class="muted">
    "{dollars(terms.cost_per_foot)} a foot · {percent(terms.required_share)} support required"
  </p>
}
