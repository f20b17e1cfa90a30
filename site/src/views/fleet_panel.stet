// The machines, as a map or as tables.
import widgets/tabs
import ../rules/standing
import ../workbench
import ./fleet_map { FleetMap }
import ./machine_table { MachineTable }

type Showing = map | affected | everything

pub view FleetPanel() {
  var showing = Showing.map
  live affected = standing.only(workbench.judged, :affected)

  <section class="panel" aria-label="Machines">
    <tabs.Tabs
      id="fleet"
      aria-label="Machines"
      items={Showing.all}
      selected={@showing}
      on.select={@showing = value}
    >
      view label(tab) {
        match tab {
          :map => "Map"
          :affected => "Affected ({@affected.size})"
          :everything => "All machines ({workbench.machines.size})"
        }
      }
    </tabs.Tabs>
    // A table's selection and filters mean nothing in another inventory, so it starts over.
    <tabs.Panel id="fleet" key={(workbench.inventory.title, workbench.inventory.columns)}>
      match @showing {
        :map => <FleetMap/>
        :affected => <MachineTable
          machines={@affected}
          label="Affected machines"
          empty="The rule includes no untested machine."
          shows_status={false}
        />
        :everything => <MachineTable
          machines={workbench.judged}
          label="All machines"
          empty="There are no machines."
          shows_status={true}
        />
      }
    </tabs.Panel>
  </section>
}
