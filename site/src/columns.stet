// Decides what each column of a pasted sheet is for, until the organizer chooses.
import json { Json }
import ./cells { read_mark }
import ./clock { read_time }
import ./race { Checkpoint }
import ./statuses { may_be_a_word, says_finished }

pub table Purpose | label: Str {
  name            | "Name"
  team            | "Team"
  checkpoint      | "Checkpoint"
  finish          | "Finish time"
  status          | "Status"
  ignored         | "Ignore"
}

Purpose is Json

// What a column is for, and what settled that.
pub data Role { purpose: Purpose, grounds: Grounds }
pub type Grounds = heading | contents | choice

const name_headings: List<Text> = [
  "rider", "name", "rider name", "full name", "athlete", "cyclist", "first name", "last name",
  "surname",
]

const team_headings: List<Text> = ["team", "club"]

// These columns can hold times or a DNF, but not the time at which a rider passed somewhere.
const other_headings: List<Text> = ["gap", "behind", "diff", "pace", "bonus", "penalty"]

const status_headings: List<Text> = [
  "status", "pos", "pos.", "position", "place", "rank", "result", "remark", "remarks", "note",
  "notes", "comment", "comments",
]

// Takes each column's heading, and the rows below them.
pub fn find_roles(headings: [Text], rows: [List<Text>]) -> List<Role> {
  claim result.size == headings.size
  claim every role in result { role.purpose != :finish and role.grounds != :choice }

  // A column is a checkpoint exactly when it has a time in it, unless its heading says otherwise.
  // After the first checkpoint, a zero doesn't count.
  claim every at, heading in headings {
    (result[at].purpose == :checkpoint)
      == (not (name_headings + team_headings + other_headings).has(heading.lower_ascii())
        and any row in rows {
          row.get(at) is some(cell)
            and read_time(cell) is some(time)
            and (time > 0 or every before in 0..at { result[before].purpose != :checkpoint })
        })
  }

  // ABD is also a club, a country and a surname. So a spare column only holds statuses if its
  // heading is known to have them, or it has no words of its own.
  claim every at, heading in headings {
    (result[at].purpose == :status)
      == (result[at].purpose != :checkpoint
        and not (name_headings + team_headings).has(heading.lower_ascii())
        and ((status_headings + other_headings).has(heading.lower_ascii())
          or not any row in rows { row.get(at) is some(cell) and is_own_word(cell) }))
  }

  claim every at, heading in headings {
    if result[at].purpose == :status {
      (result[at].grounds == :heading)
        == (status_headings + other_headings).has(heading.lower_ascii())
    }
  }

  var roles = List<Role>()
  for at, heading in headings {
    roles.push(role_of(heading, column(rows, at), roles.any(role => role.purpose == :checkpoint)))
  }

  if roles.any(role => role.purpose == :name) { return roles }

  // With no heading to go by, the names are in the first spare column that looks like them.
  for at in 0..roles.size {
    if roles[at].purpose == :ignored and could_be_names(column(rows, at)) {
      roles[at] = by_contents(:name)
      break
    }
  }

  roles
}

fn column(rows: [List<Text>], at: Int) -> List<Text> { rows.map(row => row.get(at) else "") }

fn role_of(heading: Str, cells: [Text], follows_checkpoint: Bool) -> Role {
  word = heading.lower_ascii()
  if name_headings.has(word) { return by_heading(:name) }
  if team_headings.has(word) { return by_heading(:team) }
  if other_headings.has(word) { return by_heading(:status) }
  if cells.any(cell => read_time(cell) is some(time) and (time > 0 or not follows_checkpoint)) {
    return by_contents(:checkpoint)
  }

  if status_headings.has(word) { return by_heading(:status) }
  by_contents(if cells.any(is_own_word) { :ignored } else { :status })
}

fn by_heading(purpose: Purpose) -> Role { Role { purpose, grounds: :heading } }
fn by_contents(purpose: Purpose) -> Role { Role { purpose, grounds: :contents } }

// Teams and categories are words too, but riders share them.
fn could_be_names(cells: [Text]) -> Bool {
  2 * cells.count(is_own_word) > cells.size and 4 * Set.of(cells).size > 3 * cells.size
}

// A word that doesn't say how a rider's race went.
fn is_own_word(cell: Text) -> Bool {
  may_be_a_word(cell) and read_mark(cell) is none and not says_finished(cell)
}

const brackets = ascii_set("()[]@,-")
const openers = ascii_set("([@,- ")
const closers = ascii_set(")]@,- ")

// Reads a heading such as "Bridge km 42", "Bridge (42.5 km)" or "42km".
pub fn read_checkpoint(heading: Str) -> Checkpoint {
  words = heading.words().list()

  // The search is from the end, so that "Lap 2 km 30" isn't taken to be at 2 km.
  for length in [1, 2] {
    for at in reverse 0..words.size - length + 1 {
      km = read_km(words[at..at + length].map(word => "{word}").join("")) else continue
      (before, after) = (words[..at], words[at + length..])
      if counts_down(after) { return Checkpoint { name: heading } }
      return Checkpoint { name: "{unjoined(before)} {unjoined(after)}".trim(), km }
    }
  }

  Checkpoint { name: heading }
}

// Whether the words after a distance say that it's measured from the finish.
fn counts_down(words: [Str]) -> Bool {
  plain = words.map(word => word.trim_chars(brackets).lower_ascii()).join(" ")
  plain is "to go" | "left" | "remaining"
}

// Leaves off the punctuation that joined some words to a distance, but not their own brackets.
fn unjoined(words: [Str]) -> Text {
  words.map(word => "{word}").join(" ").trim_start_chars(closers).trim_end_chars(openers)
}

fn read_km(text: Str) -> F64? {
  bare = text.trim_chars(brackets).lower_ascii().replace(",", ".")
  number = bare.strip_prefix("km") else try bare.strip_suffix("km")
  km = try number.to_float()
  if 0.0 <= km < 100_000.0 { km } else { none }
}
