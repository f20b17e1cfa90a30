// The rules that explain the marks as well as the proposal does.
import icons { Icon }
import ../rules/rule { Rule }
import ../workbench
import ./spotlight { SpotlightRow }

pub view RivalsPanel() {
  live rules = workbench.found.rules

  if not workbench.rule.clauses().is_empty() {
    <section class="panel" aria-label="Rival rules">
      <header><h2>"Rival rules"</h2></header>
      if @rules.size == 1 {
        <p class="note">
          "No other short rule was found that fits the marks and affects different machines."
        </p>
      } else {
        <p class="note">
          "These fit the marks equally well. A is the simplest, so it's the proposal."
        </p>
        <ol class="rivals">
          for at, rival in @rules key at { <Rival at={at} rival={rival}/> }
        </ol>
      }
    </section>
  }
}

view Rival(at: Int, rival: Rule) {
  <SpotlightRow clauses={rival.clauses()} class="rival">
    <Letter at={at}/>
    <div class="wording">
      if not rival.locked.is_empty() { <p class="muted">"Your locked clauses"</p> }
      for place, clause in rival.grown key place {
        <p>
          if place > 0 or not rival.locked.is_empty() { <i>"or "</i> }
          {clause.text(workbench.columns)}
        </p>
      }
    </div>
    <small>"affects " <b>"{rival.affected(workbench.machines).size}"</b></small>
    <button
      class="ghost icon small"
      aria-label="Lock rule {letter_for(at)}"
      data-tip="Use this rule, and lock its clauses"
      on.click={if event.click_count < 2 { workbench.apply(:lock(rival.grown)) }}
    >
      <Icon name={icons.lock_open}/>
    </button>
  </SpotlightRow>
}

pub view Letter(at: Int) {
  <span class="letter" class.proposed={at == 0}>{letter_for(at)}</span>
}

fn letter_for(at: Int) -> Text { "{Char(u8(65 + at))}" }
