// Puts the riders in order, for the table.
import fields
import ./story { Story }

// `position` is by the time at the last checkpoint. Riders on the same time share one.
pub data Line { rider: Size, position: Int?, name: Text, team: Text }
pub Line is fields.Fields

// Riders with no time at the end come last, and those who were seen furthest along lead them.
pub fn results(story: Story) -> List<Line> {
  last = story.stages[story.stages.size - 1]
  times = last.marks.filter_map(mark => mark.time()).sorted()
  var lines = List<Line>()
  for number, rider in story.race.riders {
    position = last.marks[number].time().map(time => times.partition_point(it => it < time) + 1)
    lines.push(Line { rider: number, position, name: rider.name, team: rider.team })
  }

  lines.sorted_by(line => {
    marks = story.race.riders[line.rider].marks
    seen = marks.find_last_where(mark => mark is :timed(_)) else return (1, 0)
    (-seen, Int(marks[seen].time() else panic("that mark is a time")))
  })
}
