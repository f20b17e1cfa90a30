// Loads files into a project without the page, and writes their cells in several ways.
import unicode
import ../rules/project { Project }
import ./newer { fitted }
import ./reading { read_inventory }
import ./respelling { with_earlier_columns }

pub fn started(text: Str) -> Project { Project(read_inventory("", text).inventory) }

// Loads a newer inventory as the dialog does.
pub fn update(edit project: Project, text: Str) {
  next = with_earlier_columns(read_inventory("", text), project.inventory, project.locked)
  project.apply(:update_inventory(fitted(next, project.inventory, project.locked), :mine))
}

pub fn marked_names(project: Project) -> List<Text> {
  project.inventory.machines.map(each => "{each.name} {each.mark.name}")
}

pub type School = gazi | fatih

pub type Style = same | capitals | turkish_capitals | small | unspaced | decimal_comma

pub fn styled(text: Str, style: Style) -> Text {
  match style {
    :same => text
    :capitals => unicode.upper(text)
    :turkish_capitals => unicode.upper(text.replace("i", "İ"))
    :small => unicode.lower(text)
    :unspaced => text.replace(" ", "")
    :decimal_comma => text.replace(".", ",")
  }
}
