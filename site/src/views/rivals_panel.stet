// The rules that explain the marks as well as the proposal does.
import ../rules/rule { Rule }
import ../workbench

pub view RivalsPanel() {
  live rules = workbench.found.rules

  if not workbench.rule.clauses().is_empty() {
    <section class="panel" aria-label="Rival rules">
      <header><h2>"Rival rules"</h2></header>
      if @rules.size == 1 {
        <p class="note">
          "No other short rule was found that fits the marks and affects different machines."
        </p>
      } else {
        <p class="note">"All of these fit the marks. A is the simplest, so it's the proposal."</p>
        <ol class="rivals">
          for at, rival in @rules key at { <Rival at={at} rival={rival}/> }
        </ol>
      }
    </section>
  }
}

view Rival(at: Int, rival: Rule) {
  <li
    on.pointerenter={workbench.shine_on(rival.clauses())}
    on.pointerleave={workbench.shine_on(none)}
  >
    <Letter at={at}/>
    <div class="wording">
      if not rival.locked.is_empty() { <p class="muted">"Your locked clauses"</p> }
      for place, clause in rival.grown key place {
        <p>
          if place > 0 or not rival.locked.is_empty() { <i>"or "</i> }
          {clause.text()}
        </p>
      }
    </div>
    <small>"affects " <b>"{rival.affected(workbench.machines).size}"</b></small>
  </li>
}

pub view Letter(at: Int) {
  <span class="letter" class.proposed={at == 0}>"{Char(u8(65 + at))}"</span>
}
