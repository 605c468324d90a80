// What the organizer has chosen about how their sheet is read.
import ./columns { Purpose }

// A choice is for the column that has both this position and this heading.
pub data Choice { column: Size, heading: Text, purpose: Purpose }
pub data Choices { columns: List<Choice> = [] }

pub fn Choices.chosen(self, column: Int, heading: Str) -> Purpose? {
  claim (result is none)
    == every choice in @columns { choice.column != column or choice.heading != heading }
  claim if result is some(purpose) {
    any choice in @columns {
      choice.column == column and choice.heading == heading and choice.purpose == purpose
    }
  }

  @columns.first_where(choice => choice.column == column and choice.heading == heading)?.purpose
}

// Takes the purposes that the columns would have if nothing were chosen.
pub fn Choices.overrule(self, headings: [Text], found: [Purpose]) -> List<Purpose> {
  require found.size == headings.size
  claim result.size == headings.size
  claim every at, heading in headings { result[at] == (@chosen(at, heading) else found[at]) }

  List.filled_by(headings.size, at => @chosen(at, headings[at]) else found[at])
}
