// One clause of the rule, with the machines that it accounts for.
import ../rules/clause { Clause, show_value }
import ../workbench

pub view ClauseRow(clause: Clause) {
  live included = workbench.machines.filter(machine => clause.includes(machine))

  <li
    class="clause"
    on.pointerenter={workbench.shine_on([clause])}
    on.pointerleave={workbench.shine_on(none)}
  >
    <div class="words">
      <p class="conditions">
        for at, condition in clause.conditions key at {
          if at > 0 { <span class="and">" and "</span> }
          <span class="condition">
            "{condition.column} {condition.test.words()} "
            <b>{show_value(condition.value)}</b>
          </span>
        }
      </p>
      <p class="note reach">
        "Includes {@included.count(it => it.mark == :needy)} needy"
        " and {@included.count(it => it.mark == :untested)} untested"
      </p>
    </div>
  </li>
}
