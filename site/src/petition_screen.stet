// One petition. Owners get its overview, and clerks get tabs for the rest.
import widgets/tabs
import ../../src/account
import ../../src/amendments
import ../../src/letters { NoticeBatch }
import ../../src/roads
import ./clerk_actions { ClerkActions }
import ./draft_rest { DraftRest }
import ./history_table { HistoryTable }
import ./labels { StageBadge, TermsLine }
import ./layout { Shell }
import ./letter_sheets { NoticeSheets }
import ./lots_editor { LotsEditor }
import ./overview { Overview }

table Tab  | label: Str {
  overview | "Overview"
  lots     | "Edit lots"
  history  | "History"
}

view PetitionScreen(id: Text, edit tab: Tab = :overview) at "/petitions/{id}" in Shell {
  live road = await Server.roads.one(id)
  live since = await Server.amendments.list(id)
  live is_clerk = await Server.account.is_clerk()
  live is_final = @road.stage is :certified(_) | :closed(_)
  live offered = Tab.all.filter(item => item is not :lots or not @is_final)
  live shown = if @offered.has(@tab) { @tab } else { Tab.overview }
  var printed: NoticeBatch? = none

  <title>{@road.terms.road}</title>
  if @is_clerk and @printed is some(batch) {
    <NoticeSheets id={id} batch={batch} on.close={@printed = none}/>
    return
  }
  <header class="petition-header">
    <hgroup>
      <div class="row"><h1>{@road.terms.road}</h1><StageBadge stage={@road.stage}/></div>
      <TermsLine terms={@road.terms}/>
    </hgroup>
    if @is_final {
      <div class="row">
        if @is_clerk {
          <DraftRest road={@road}/>
          <a class="button" href="/petitions/{id}/letters">"Result letters"</a>
        }
        if @road.stage is :certified(_) {
          <a class="button primary" href="/petitions/{id}/certificate">"See the certificate"</a>
        }
      </div>
    } else if @is_clerk {
      <ClerkActions road={@road}/>
    }
  </header>
  if @is_clerk {
    <tabs.Tabs
      id="parts"
      aria-label="Parts of the petition"
      items={@offered}
      selected={@shown}
      on.select={@tab = value}
    >
      view label(item) { {item.label} }
    </tabs.Tabs>
    <tabs.Panel id="parts">
      match @shown {
        :overview => <Overview road={@road} since={@since}/>
        :history => <HistoryTable id={id}/>
        :lots => <LotsEditor
          road={@road}
          on.print={@printed = await Server.letters.print_notices(id, value)}
        />
      }
    </tabs.Panel>
  } else {
    <Overview road={@road} since={@since}/>
  }
}
