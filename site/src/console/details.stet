// The tabs under the chart.
import widgets/tabs
import ./racks { Racks }
import ./situation { Situation }
import ./tables { Logbook, Schedule, ServerTable }

table Tab  | label: Str {
  racks    | "Racks"
  servers  | "Servers"
  schedule | "Schedule"
  log      | "Log"
}

pub view Details(situation: Situation, on.pick: Size) {
  var shown = Tab.racks

  <section class="panel" aria-label="Details">
    <tabs.Tabs
      id="details"
      aria-label="Details"
      items={Tab.all}
      selected={@shown}
      on.select={@shown = value}
    >
      view label(tab) { {tab.label} }
    </tabs.Tabs>
    <tabs.Panel id="details">
      match @shown {
        :racks => <Racks situation={situation} on.pick={on.pick(value)}/>
        :servers => <ServerTable situation={situation} on.pick={on.pick(value)}/>
        :schedule => <Schedule situation={situation}/>
        :log => <Logbook situation={situation}/>
      }
    </tabs.Panel>
  </section>
}
