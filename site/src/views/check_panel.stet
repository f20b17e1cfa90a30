// The machine to check next, why it's worth the walk, and the buttons that record what was found.
import icons { Icon }
import ../files/sample
import ../rules/inventory { Machine }
import ../rules/next_check { Suggestion }
import ../rules/schools
import ../workbench
import ./answers_dialog { AnswersDialog }
import ./rivals_panel { Letter }
import ./sheet_dialog { SheetDialog }
import ./school_picker { BetterSchool, WhereIAm, WhereToGo }
import ./specs { Specs, whereabouts }

pub view CheckPanel() {
  var is_choosing_school = false
  var is_showing_sheet = false
  var is_loading_answers = false

  <section class="check dark" aria-label="Check next" tabindex="-1">
    <header>
      <h2>"Check next"</h2>
      if schools.heading_in(workbench.inventory) is not none {
        <WhereIAm on.click={@is_choosing_school = true}/>
      }
    </header>
    if workbench.suggestion is some(suggestion) {
      <Suggested suggestion={suggestion}/>
    } else {
      <NothingToCheck/>
    }
    if workbench.school is some(school) { <BetterSchool school={school}/> }
    if not workbench.skipped.is_empty() {
      <button class="link note" on.click={workbench.forget_skips()}>
        "Bring back {workbench.skipped.size.with_noun("skipped machine", "skipped machines")}"
      </button>
    }
    <p class="outcome" role="status">{workbench.outcome}</p>
    <footer>
      <button class="ghost" on.click={@is_showing_sheet = true}>
        <Icon name={icons.clipboard_list}/>
        "Check sheet"
      </button>
      <button class="ghost" on.click={@is_loading_answers = true}>
        <Icon name={icons.clipboard_check}/>
        "Load answers"
      </button>
    </footer>
  </section>
  if @is_loading_answers { <AnswersDialog on.close={@is_loading_answers = false}/> }
  if @is_showing_sheet { <SheetDialog on.close={@is_showing_sheet = false}/> }
  if @is_choosing_school { <WhereToGo on.close={@is_choosing_school = false}/> }
}

view Suggested(suggestion: Suggestion) {
  live machine = suggestion.machine

  <hgroup>
    <h3>{@machine.name}</h3>
    <p class="note">{whereabouts(workbench.inventory, @machine)}</p>
  </hgroup>
  <Specs machine={@machine}/>
  if suggestion.reason == :disputed { <Votes machine={@machine}/> }
  <p class="note why">{reason_for(suggestion)}</p>
  <RecordButtons machine={@machine}/>
}

fn reason_for(suggestion: Suggestion) -> Text {
  why = match suggestion.reason {
    :disputed => "The rules disagree here, so either answer refutes some."
    :unexplored => "No rules disagree here, but nothing with this hardware has been checked."
  }

  if suggestion.twins == 0 { return why }
  "{why} It has {suggestion.twins.with_noun("untested twin", "untested twins")}."
}

view Votes(machine: Machine) {
  <div class="votes">
    for says_needy in [true, false] {
      <p class.for={says_needy} class.against={not says_needy}>
        <small>
          if says_needy { "Rules that include it" } else { "Rules that don't" }
        </small>
        for at, rival in workbench.found.rules key at {
          if rival.includes(machine) == says_needy { <Letter at={at}/> }
        }
      </p>
    }
  </div>
}

// The next machine's buttons appear in the same place, so a double click mustn't mark that one too.
view RecordButtons(machine: Machine) {
  <div class="record">
    <button
      class="needy"
      on.click={if event.click_count < 2 { workbench.record_check(machine, :needy) }}
    >
      <Icon name={icons.wrench}/>
      "Needs the fix"
    </button>
    <button
      class="fine"
      on.click={if event.click_count < 2 { workbench.record_check(machine, :fine) }}
    >
      <Icon name={icons.check}/>
      "Works without it"
    </button>
    if workbench.is_sample {
      <button on.click={workbench.record_check(machine, sample.true_mark(machine))}>
        <Icon name={icons.flask_conical}/>
        "Simulate check"
      </button>
    }
    <button class="ghost" on.click={workbench.skip(machine)}>"Skip this one"</button>
  </div>
}

view NothingToCheck() {
  live is_finished =
    next_check.suggest(workbench.inventory, workbench.found.rules, Set(), workbench.school) is none

  <h3>
    if workbench.school is none { "Nothing left to check" } else { "Nothing to check here" }
  </h3>
  <p class="note why">
    if not @is_finished {
      "Only a machine that you skipped could tell you more."
    } else if workbench.school is none {
      "At least one machine with each kind of hardware has been checked."
    } else {
      "Each kind of hardware at this school has been checked, here or elsewhere."
    }
  </p>
}
