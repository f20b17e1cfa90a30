// Proposes a hardware rule from the computers that a technician has checked.
import ./views/rule_panel { RulePanel }
import ./workbench

view Page() {
  <div class="page">
    <header class="top">
      <img src="/icon.svg" alt="" width="34" height="34"/>
      <hgroup>
        <h1>"School Computer Rule Finder"</h1>
        <p class="note">
          "{workbench.inventory.title} · {workbench.machines.size.with_noun("machine", "machines")}"
        </p>
      </hgroup>
    </header>
    <main>
      <div class="rule"><RulePanel/></div>
    </main>
  </div>
}
