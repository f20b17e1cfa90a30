// What loading an inventory and loading answers have in common.
import icons { Icon }
import uploads
import ../files/encoding
import ../rules/inventory { Machine, Winner }
import ./machine_lists { MachineNames }

// Pasted text has no file name.
pub data Given { file_name: Text?, text: Text }

// Takes text from a file or the clipboard. The children are more buttons.
pub view Source(
  edit pasted: Text,
  edit problem: Text,
  on.text: Given,
  on.cancel,
  children: view(),
) {
  action read_file(files: List<File>) {
    restart if running

    file = files.first() else return
    bytes = await Files.read_bytes(file)
    if bytes is some(content) and encoding.decode(content) is some(text) {
      await on.text(Given { file_name: Files.name(file), text })
    } else {
      @problem = "That file can't be read as text. In the spreadsheet, save it as CSV first."
    }
  }

  <uploads.DropZone class="drop" on.files={read_file(value)}>
    <Icon name={icons.file_spreadsheet}/>
    <p>"Drop a CSV file here"</p>
    <uploads.FileButton accept=".csv,.tsv,.txt" multiple={false} on.files={read_file(value)}>
      "Choose a file"
    </uploads.FileButton>
  </uploads.DropZone>
  <label>
    "Or paste cells from a spreadsheet"
    <textarea rows="3" wrap="off" value={edit @pasted} on.input={@problem = ""}></textarea>
  </label>
  if not @problem.is_empty() { <p class="alert danger" role="alert">{@problem}</p> }
  <footer>
    children()
    <button on.click={on.cancel()}>"Cancel"</button>
    <button
      class="primary"
      disabled={@pasted.is_blank()}
      on.click={on.text(Given { file_name: none, text: @pasted })}
    >
      "Continue"
    </button>
  </footer>
}

pub view SkippedTitles(titles: List<Text>) {
  if not titles.is_empty() {
    <p class="note titles">"Skipped above the headings: " <b>{titles.join(" · ")}</b></p>
  }
}

pub view Disagreement(machines: List<Machine>, edit winner: Winner) {
  if not machines.is_empty() {
    <div class="alert warning">
      <div class="stack">
        <p class="unkept">
          "The file disagrees with your mark on {machines.size.with_noun("machine", "machines")}: "
          <MachineNames machines={machines}/>
        </p>
        <div class="row winner" role="radiogroup" aria-label="Whose marks to use">
          for each in Winner.all {
            <label>
              <input
                type="radio"
                name="winner"
                checked={@winner == each}
                on.change={@winner = each}
              />
              {each.title}
            </label>
          }
        </div>
      </div>
    </div>
  }
}
