// The table of every rider's time behind the leader.
import extra/data_table { Column, DataTable }
import ./following { RiderButton }
import ./state
import ./story { Story }
import ./words { checkpoint_name, flag_label, standing }

// A checkpoint's column is named by its number.
fn columns_for(story: Story) -> List<Column> {
  var columns: List<Column> = [
    data_table.column("position", "Place", searchable: false),
    data_table.column("name", "Rider"),
  ]

  if story.race.riders.any(rider => rider.team != "") {
    columns.push(data_table.column("team", "Team", filter: true))
  }

  for at in 0..story.stages.size {
    name = checkpoint_name(story, at)
    label = if story.flags[at] is none { name } else { "{name} ({flag_label})" }
    columns.push(data_table.column("{at}", label, numeric: true, has_data: false))
  }

  columns
}

pub view Riders() {
  live columns = columns_for(state.story)
  live table = data_table.table(state.lines, line => "{line.rider}", @columns)

  <section id="riders">
    <h3>"Every rider, by time behind the leader"</h3>
    <DataTable table={@table} label="Riders" cards={false}>
      view cell(line, field) {
        if field == "name" {
          <RiderButton rider={line.rider} name={line.name}/>
        } else if field == "position" and line.word is some(word) {
          {word}
        } else if field.to_int() is some(at) {
          <Standing at={at} rider={line.rider}/>
        } else {
          "{@table.cell_text(line, field)}"
        }
      }
    </DataTable>
  </section>
}

view Standing(at: Int, rider: Size) {
  stage = state.story.stages.get(at) else return
  situation = stage.situations.get(rider) else return

  <span class.untimed={situation is not :pack(_)}>{standing(stage, rider)}</span>
}
