// Takes the results out of the page.
import browser
import icons { Icon }
import widgets/menus
import widgets/toasts
import ../files/writing
import ../workbench

pub view ExportMenu() {
  live has_no_rule = workbench.rule.clauses().is_empty()

  <menus.Menu class="ghost" aria-label="Export">
    view label() {
      <Icon name={icons.download}/> <span class="wide-only">"Export"</span>
    }
    <menus.MenuItem disabled={@has_no_rule} on.click={copy_rule()}>"Copy the rule"</menus.MenuItem>
    <menus.MenuItem disabled={@has_no_rule} on.click={download("rule.txt", report())}>
      "Download the rule"
    </menus.MenuItem>
    <menus.MenuItem
      on.click={download("machines.csv", writing.spreadsheet(workbench.inventory, workbench.rule))}
    >
      "Download the machines and marks"
    </menus.MenuItem>
  </menus.Menu>
}

fn report() -> Text { writing.report(workbench.inventory, workbench.found) }

fn download(name: Str, text: Text) { Files.download(File([text], name)) }

action copy_rule() {
  skip if running

  if await Clipboard.write(report()) {
    toasts.show("The rule is copied.", kind: :success)
  } else {
    toasts.show("This browser wouldn't copy it. Download it instead.", kind: :error)
  }
}
