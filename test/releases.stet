// Starts the built server on outside examiners that another release saved. A scene can't do this,
// since a start tests the rows only if a different program saved them.
import exec
import server/rules
import server/saved_state
import server/store

// The other release has just this table of src/state.stet's, and no rules.
type State { outside: store.Table<(Int, Text), Text> = store.Table() }

State is store.Tables

State is saved_state.Stored {
  fn rules(_before: State, _after: State, edit _tx: saved_state.Tx) {}
}

const database = saved_state.Database<State>.new()

data Row { year: Int, parish_id: Text, examiner: Text }
data Started {}

fn save(folder: Path, rows: [Row]) {
  with saved_state.Store = database.open_in(folder) {
    database.change(rules.no_caller(), (db, _) => {
      for row in rows { db.outside.put((row.year, row.parish_id), row.examiner) }
    })

    database.close()
  }
}

// Returns whether the server starts on those rows. Each case needs a number of its own.
fn starts_on(number: Int, rows: [Row]) -> Bool {
  save("data{number}", rows)
  program = Env.get("PROGRAM") else panic("run this with stet test --scripts")
  options = exec.Start { settings: [exec.any_env("DATA", "data{number}")], error: :pipe }
  ended = exec.run_streaming("{program}", options, timeout: 60s, output => {
    if output.contains("ready") { fail Started {} }
  }) catch Started(_) {
    return true
  }

  if not ended.error.contains("on one parish three years running") {
    panic("the server stopped for another reason")
  }

  false
}

fn from_2024(parish_id: Str, examiners: [Text]) -> List<Row> {
  List.filled_by(examiners.size, at => Row { year: 2024 + at, parish_id, examiner: examiners[at] })
}

// Tries every way to give each of four years one of these, so a parish may have gaps. The two
// spellings are one name to `State.rules`, but may have been saved before they were.
fn try_every_history() {
  choices: List<(Text, Text)> = [("ash", "J.R. Finch"), ("ash", "JR Finch"), ("box", "J.R. Finch")]
  for number in 0..81 {
    picks = [number % 3, number / 3 % 3, number / 9 % 3, number / 27]
    rows = List.filled_by(4, at => {
      (parish_id, examiner) = choices[picks[at]]
      Row { year: 2023 + at, parish_id, examiner }
    })

    has_run = picks[1] == picks[2] and (picks[0] == picks[1] or picks[2] == picks[3])
    if starts_on(2 + number, rows) == has_run {
      panic("it has to start unless a parish has one spelling three years running")
    }
  }
}

fn main() {
  try_every_history()
  if starts_on(0, from_2024("ash", ["J. Finch", "J. Finch", "J. Finch"])) {
    panic("it started on three years of J. Finch")
  }

  if not starts_on(1, from_2024("ash", ["J.R. Finch", "JR Finch", "J.R. Finch"])) {
    panic("it refused three years that were spelled in two ways")
  }
}
