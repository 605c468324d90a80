// What the organizer has chosen about how their sheet is read.
import json { Json }
import ./columns { Purpose, Role }

// A choice is for the column that has both this position and this heading.
pub data Choice { column: Size, heading: Text, purpose: Purpose }
Choice is Json

// What the cells of a Checkpoint column are measured from: the start, or the checkpoint before.
pub table Timing | label: Str {
  race_times     | "Race times"
  lap_times      | "Lap times"
}

Timing is Json

pub data Choices { columns: List<Choice> = [], timing: Timing = :race_times }
Choices is Json

pub fn Choices.chosen(self, column: Int, heading: Str) -> Purpose? {
  claim (result is none)
    == every choice in @columns { choice.column != column or choice.heading != heading }
  claim if result is some(purpose) {
    any choice in @columns {
      choice.column == column and choice.heading == heading and choice.purpose == purpose
    }
  }

  @columns.first_where(choice => choice.column == column and choice.heading == heading)?.purpose
}

// Takes the roles that the columns would have if nothing were chosen.
pub fn Choices.overrule(self, headings: [Text], found: [Role]) -> List<Role> {
  require found.size == headings.size
  claim result.size == headings.size
  claim every at, heading in headings {
    match @chosen(at, heading) {
      some(purpose) => result[at].purpose == purpose and result[at].grounds == :choice
      none => result[at] == found[at]
    }
  }

  List.filled_by(headings.size, at => {
    purpose = @chosen(at, headings[at]) else return found[at]
    Role { purpose, grounds: :choice }
  })
}

pub fn Choices.choose(edit self, choice: Choice) {
  claim @chosen(choice.column, choice.heading) == choice.purpose
  claim every other in old @columns { other.column == choice.column or @columns.has(other) }
  claim every other in @columns { other == choice or (old @columns).has(other) }

  @columns.retain(other => other.column != choice.column)
  @columns.push(choice)
}

// Forgets the choice for each column that has been renamed or moved.
pub fn Choices.keep_for(edit self, headings: [Text]) {
  claim every choice: Choice {
    @columns.has(choice)
      == ((old @columns).has(choice) and headings.get(choice.column) == choice.heading)
  }

  @columns.retain(choice => headings.get(choice.column) == choice.heading)
}
