// What the rule can't explain: the needy machines that it misses, and marks that contradict.
import icons { Icon }
import ../rules/clause { show_value }
import ../rules/contradictions { Contradiction }
import ../workbench
import ./machine_lists { MachineLinks }

pub view Missed() {
  live missed = workbench.found.missed
  live contradicted =
    Set.of(workbench.found.contradictions.flat_map(each => each.needy.map(it => it.name)))
  live with_twin = @missed.filter(machine => @contradicted.has(machine.name))
  live unexplained = @missed.filter(machine => not @contradicted.has(machine.name))

  if not @missed.is_empty() {
    <section class="problem missed">
      <h3>
        <Icon name={icons.triangle_alert}/>
        "The rule misses {@missed.size.with_noun("needy machine", "needy machines")}"
      </h3>
      if not @unexplained.is_empty() {
        <p>
          <MachineLinks machines={@unexplained}/>
          ": no rule this short was found. Allow more under Length, or add a clause."
        </p>
      }
      if not @with_twin.is_empty() {
        <p><MachineLinks machines={@with_twin}/> ": an identical machine is marked as fine."</p>
      }
    </section>
  }
}

const most_at_first = 3

pub view Contradictions() {
  var shows_all = false
  live all = workbench.found.contradictions
  live shown = if @shows_all { @all.size } else { min(@all.size, most_at_first) }

  if not @all.is_empty() {
    <section class="problem">
      <h3>
        <Icon name={icons.equal_not}/>
        "{@all.size.with_noun("contradiction", "contradictions")}: identical machines, opposite marks"
      </h3>
      for each in @all[..@shown] { <Twins contradiction={each}/> }
      if @shown < @all.size {
        <button class="link" on.click={@shows_all = true}>
          "Show the other {@all.size - @shown}"
        </button>
      }
    </section>
  }
}

view Twins(contradiction: Contradiction) {
  live hardware = workbench.inventory.hardware_columns().map(column => {
    "{column.name} {show_value(contradiction.needy[0].cell(column.name))}"
  })

  <div class="twins">
    <p class="sides">
      "Needs the fix: " <MachineLinks machines={contradiction.needy}/>
      ". Works without it: " <MachineLinks machines={contradiction.fine}/> "."
    </p>
    <p class="note hardware">{@hardware.join(" · ")}</p>
    <p class="note advice">{advice(contradiction.clues(workbench.inventory))}</p>
  </div>
}

fn advice(clues: [Text]) -> Text {
  if clues.is_empty() {
    return "Check them again, or look for a difference that the inventory lacks."
  }

  "Check them again. They do differ in {clues.join(", ")}, which rules can use if you say so under Hardware."
}
