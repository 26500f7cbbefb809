// The tabs under the crowd.
import widgets/tabs
import ../rules/switch { Switch }
import ../state/focus { Detail }
import ../state/workspace
import ./link_map { LinkMap }
import ./people_table { PeopleTable }
import ./plan_view { PlanView }
import ./trail_view { Trail }
import ./trial_report { TrialReport }

pub view Details(center: Switch) {
  <section id="details-sheet" class="sheet details">
    <tabs.Tabs
      id="details"
      aria-label="Details"
      items={Detail.all}
      selected={focus.detail}
      on.select={focus.show_detail(value)}
    >
      view label(detail) {
        {detail.label}
        if detail == :trial and workspace.is_trying { <span class="pip"></span> }
      }
    </tabs.Tabs>
    <tabs.Panel id="details">
      match focus.detail {
        :trail => <Trail/>
        :map => <LinkMap/>
        :people => <PeopleTable/>
        :plan => <PlanView center={center}/>
        :trial => <TrialReport/>
      }
    </tabs.Panel>
  </section>
}
