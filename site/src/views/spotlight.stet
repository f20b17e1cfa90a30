// A row of a list that picks out its clauses' machines on the map, while it's pointed at or after
// it has been tabbed to.
import ../rules/clause { Clause }
import ../workbench

pub view SpotlightRow(clauses: List<Clause>, children: view(), ...li) {
  <li
    on.pointerenter={workbench.shine_on(clauses)}
    on.pointerleave={workbench.shine_on(none)}
    on.keyup={if event.key == "Tab" { workbench.shine_on(clauses) }}
    on.focusout={workbench.shine_on(none)}
    ...
  >
    children()
  </li>
}
