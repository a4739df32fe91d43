// The words and badges that several screens share.
import ../../share/measures { dollars, percent }
import ../../src/petition { Terms }
import ../../src/roads { Stage, Standing }

pub view StageBadge(stage: Stage) {
  match stage {
    :draft => <span class="badge stage">"Draft"</span>
    :open => <span class="badge stage warning">"Taking signatures"</span>
    :certified(_) => <span class="badge stage success">"Certified"</span>
    :closed(_) => <span class="badge stage">"Closed"</span>
  }
}

pub view TermsLine(terms: Terms) {
  <p class="muted">
    "{dollars(terms.cost_per_foot)} a foot · {percent(terms.required_share)} support required"
  </p>
}

pub table standing_label(standing: Standing) -> Str {
  :signed     => "Signed"
  :declined   => "Declined"
  :withdrawn  => "Withdrawn"
  :lapsed     => "Signature lapsed"
  :silent     => "No answer"
  :not_signed => "Not signed"
}

pub view StandingBadge(standing: Standing) {
  <span
    class="badge standing"
    class.success={standing is :signed}
    class.danger={standing is :declined | :withdrawn}
    class.warning={standing is :lapsed}
  >
    {standing_label(standing)}
  </span>
}
