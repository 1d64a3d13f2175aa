// The tabs under the map, and the one that's open.
import widgets/tabs
import ./calendar/calendar { Calendar }
import ./calendar/legend { Legend }
import ./delivery_table { DeliveryTable }
import ./focus { Section }
import ./setup/boats { Boats }
import ./setup/dates { Dates }
import ./setup/landings { Landings }

pub view Workspace() {
  <div class="tab-bar">
    <tabs.Tabs
      id="sections"
      aria-label="Parts of the plan"
      items={Section.all}
      selected={focus.section}
      on.select={focus.show(value)}
    >
      view label(section) { {section.title} }
    </tabs.Tabs>
    if focus.section == :calendar { <Legend/> }
  </div>
  <tabs.Panel id="sections" class="sheet" class.card={focus.section != :calendar}>
    match focus.section {
      :calendar => <Calendar/>
      :deliveries => <DeliveryTable/>
      :river => <Landings/>
      :boats => <Boats/>
      :dates => <Dates/>
    }
  </tabs.Panel>
}
