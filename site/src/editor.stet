// The dialog that times are pasted into.
import icons { Icon }
import storage
import uploads
import extra/code_view
import widgets/dialog
import ./choices { Choice, Timing }
import ./columns { Purpose }
import ./editing { Column, lasting_choices, list_columns, look_like_laps }
import ./sheet { Reading, read_sheet }
import ./state { Entry }

const most_problems = 5

const example = """
  Rider, Team, Start km 0, Bridge km 40, Finish km 85
  Ann Lee, Tern, 0:00, 58:12, 2:03:40
  Bea Roy, Tern, 0:00, , 2:04:55
  Cy Diaz, Atlas, 0:00, 59:30, DNF
  """

var is_open = false
var draft = Entry {}
var file_trouble = ""

// What the draft would be if nobody had changed it.
var untouched = Entry {}

// A slip of Escape or a reload shouldn't lose a sheet that's half mended, so a draft with changes
// is kept until it's drawn or canceled.
live kept = storage.slot<Entry?>("draft", none)

task keep_draft {
  run while @is_open
  restart on @draft

  @kept.set(if @draft == @untouched { none } else { @draft })
}

pub fn open_editor() {
  @untouched = if state.entry == state.sample { Entry {} } else { state.entry }
  @draft = @kept.value else @untouched
  (@is_open, @file_trouble) = (true, "")
}

fn drop_draft() {
  @is_open = false
  @kept.set(none)
}

action fill_in_sample() {
  skip if running

  if not @draft.times.is_blank() and @draft != state.sample {
    question = "Replace your times with the sample?"
    if not await dialog.confirm(question, accept: "Replace", decline: "Keep mine") { return }
  }

  @draft = state.sample
}

action read_file(file: File) {
  restart if running

  times = await Files.read_text(file) else {
    @file_trouble =
      "That file isn’t UTF-8 text. Open it in a spreadsheet, and paste its cells here."
    return
  }

  set_times(times)
}

fn set_times(times: Str) {
  @draft.choices = lasting_choices(times, @draft.choices)
  (@draft.times, @file_trouble) = (times, "")
}

fn take_files(files: [File]) {
  if files.first() is some(file) { read_file(file) }
}

pub view Editor() {
  if @is_open {
    <dialog.Dialog class="editor" aria-label="Your race" on.close={@is_open = false}>
      <Form/>
    </dialog.Dialog>
  }
  <dialog.ConfirmDialog/>
}

view Form() {
  live reading = read_sheet(@draft.times, @draft.choices)
  live columns = list_columns(@draft.times, @draft.choices)

  fn draw_race() {
    if @reading is :faulty(_) { return }
    drop_draft()
    state.show(@draft)
  }

  <form on.submit={draw_race()}>
    <h2>"Your race"</h2>
    <div class="scroller">
      <label>"Name of the race" <input value={edit @draft.title}/></label>
      <p class="muted">
        "Paste a row for each rider and a column for each checkpoint, with headings such as "
        "“Bridge km 40”. Leave a missed time empty, and write DNF for a rider who stopped. "
        "The times stay in this browser. To move on from them by keyboard, press Escape and then Tab."
      </p>
      <uploads.DropZone on.files={take_files(value)}>
        <code_view.CodeField
          aria-label="Times"
          placeholder={example}
          autofocus
          indent="\t"
          marks={marks_for(@draft.times, @reading)}
          value={edit @draft.times}
          on.input={set_times(value)}
          // Escape is how the field lets go of Tab, so here it mustn't close the dialog.
          on.keydown.escape={event.prevent_default()}
        />
      </uploads.DropZone>
      if not @columns.is_empty() { <ColumnList columns={@columns}/> }
      <TimingChoice/>
      <div id="verdict" role="status">
        if @file_trouble != "" { <p class="danger">{@file_trouble}</p> }
        if @draft.choices.timing == :race_times and look_like_laps(@columns) {
          <p class="warning">
            "These look like laps. If each cell is one lap’s time, choose Lap times."
          </p>
        }
        if not @draft.times.is_blank() {
          <Verdict reading={@reading} timing={@draft.choices.timing}/>
        }
      </div>
    </div>
    <footer>
      <uploads.FileButton accept=".csv,.tsv,.txt" multiple={false} on.files={take_files(value)}>
        <Icon name={icons.file_up}/>"Open a file"
      </uploads.FileButton>
      <button type="button" class="ghost sample" on.click={fill_in_sample()}>
        "Fill in the sample"
      </button>
      <button type="button" on.click={drop_draft()}>"Cancel"</button>
      <button class="primary" disabled={@reading is :faulty(_)}>"Draw the race"</button>
    </footer>
  </form>
}

view ColumnList(columns: [Column]) {
  <fieldset id="columns">
    <legend>"What each column holds"</legend>
    for at, column in columns key at {
      <label>
        <span>{column.label}</span>
        <select
          value={column.purpose}
          on.change={@draft.choices.choose(Choice {
            column: at,
            heading: column.heading,
            purpose: value,
          })}
        >
          for purpose in Purpose.all { <option value={purpose.name}>{purpose.label}</option> }
        </select>
      </label>
    }
  </fieldset>
}

view TimingChoice() {
  <fieldset id="timing">
    <legend class="sr-only">"What the checkpoints’ cells hold"</legend>
    for timing in Timing.all {
      <label>
        <input
          type="radio"
          name="timing"
          checked={@draft.choices.timing == timing}
          on.change={@draft.choices.timing = timing}
        />
        {timing.label}
      </label>
    }
    <span class="muted">
      match @draft.choices.timing {
        :race_times => "Each is the time since the start."
        :lap_times => "Each is the time since the checkpoint before, apart from a Finish time."
      }
    </span>
  </fieldset>
}

view Verdict(reading: Reading, timing: Timing) {
  match reading {
    :readable(race, notes) => {
      riders = race.riders.size.with_noun("rider", "riders")
      <p class="success">
        "Found {riders} and {race.checkpoints.size} checkpoints."
        if timing == :lap_times { " The laps were added up." }
      </p>
      for note in notes.first_items(most_problems) { <p class="muted">{note}</p> }
    }
    :faulty(problems) => {
      if problems.any(problem => problem.is_early_finish) {
        <p class="warning">"If the last lap ends at the finish, choose Ignore for that lap."</p>
      }
      for problem in problems.first_items(most_problems) key problem.line {
        <p class="danger">"Line {problem.line}: {problem.message}"</p>
      }
      if problems.size > most_problems {
        <p class="danger">"And {problems.size - most_problems} more."</p>
      }
    }
  }
}

fn marks_for(times: Str, reading: Reading) -> List<code_view.Mark> {
  :faulty(problems) = reading else return []
  lines = times.lines()
  problems.filter_map(problem => {
    code_view.Mark { line: problem.line, start: 0, end: (try lines.get(problem.line - 1)).size }
  })
}
