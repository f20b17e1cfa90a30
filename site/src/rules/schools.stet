// Nearly every school has a PC1, so a name only stands for one machine within its school.
import ../files/headings
import ../files/reading { spelling_key }
import ./inventory { Column, Machine }

// The headings of the school columns of an earlier inventory and a newer one, if both have one.
pub type Schools { headings: (Text, Text)? }

pub fn Schools.new(earlier: [Column], next: [Column]) -> Schools {
  (some(before), some(now)) = (school_heading(earlier), school_heading(next))
    else return Schools { headings: none }
  Schools { headings: (before, now) }
}

fn school_heading(columns: [Column]) -> Text? {
  columns.first_where(column => headings.is_school(column.name))?.name
}

pub fn Schools.are_known(self) -> Bool { @headings is not none }

// These two return equal texts for the same school, and for all machines if schools aren't known.
pub fn Schools.of_earlier(self, machine: Machine) -> Text {
  if @headings is some((heading, _)) { spelling_key(machine.cell(heading)) } else { "" }
}

pub fn Schools.of_next(self, machine: Machine) -> Text {
  if @headings is some((_, heading)) { spelling_key(machine.cell(heading)) } else { "" }
}
