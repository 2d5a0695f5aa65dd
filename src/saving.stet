// Decides when the study is saved, and says so if it doesn't reach its own file. The keeper writes
// the files.
import system
import extra/term_ui as ui
import ./desk { Desk }
import ./failure { Failure }
import ./keeper { Cause, Keeper, name_of }
import ./study_file

const save_delay = 200ms
const retry_delay = 2s

// All that the program holds while it runs.
pub type State {
  pub desk: Desk,
  pub readonly keeper: Keeper,
  // The desk's revision at the last save that worked.
  saved: Int? = none,
}

pub fn State.new(take desk: Desk, take file: Keeper) -> State { State { desk, keeper: file } }

pub fn State.is_saved(self) -> Bool { @saved == some(@desk.revision) }

pub fn save(path: Path, edit state: State) {
  // A point that's still held is saved where she picked it up.
  claim before Keeper.save(_, _, written) { identical(written, (old state).desk.settled.value) }

  claim before Keeper.save(_, to, _) { identical(to, path) }

  // A save that failed is still owed.
  claim if state.keeper.problem is not none { state.saved == old state.saved }

  state.keeper.save(path, state.desk.settled)
  if state.keeper.problem is none { state.saved = state.desk.revision }
}

// She can go on working after a failure, and the save is tried again.
pub fn autosave(path: Path, edit state: State) {
  delay = if state.keeper.problem is none { save_delay } else { retry_delay }
  if not state.is_saved() and ui.every("save", delay) { save(path, edit state) }

  // Ctrl-Z suspends the program, and the timer with it.
  ui.intercept_keys(event => {
    if event is :key(:char('z'), :ctrl) and not state.is_saved() { save(path, edit state) }
    false
  })
}

table screen_reason(cause: Cause) -> Str {
  :changed    => "Another program changed or removed the file."
  :unreadable => "The study is unreadable."
  :read_only  => "The study is read-only."
}

table exit_reason(cause: Cause) -> LogLine {
  :changed    => "another program changed or removed the study's file"
  :unreadable => "the study's file is unreadable"
  :read_only  => "the study's file is read-only"
}

// What she has to know if her changes aren't reaching the study's own file.
pub fn State.warning(self, path: Path) -> Text? {
  why = if @keeper.spare is some(spare) { "{screen_reason(spare.cause)} " } else { "" }
  if @keeper.problem is some(problem) { return "{why}Not saved: {problem}" }
  if @keeper.spare is none { return none }
  "{why}Saving to {name_of(@keeper.file(path))}"
}

// A save also checks that the file still has the study. If she has only looked, there's no work to
// lose, and whatever someone else has put there stays with no spare beside it.
fn State.needs_last_save(self) -> Bool {
  is_owed = not @is_saved()
  has_work_to_lose = @desk.revision > 0
  must_name_spare = @keeper.spare is not none
  is_owed or has_work_to_lose or must_name_spare
}

// Saves for the last time, and fails unless her work is in the study's own file.
pub fn finish(path: Path, edit state: State) {
  // If she has changed anything, it only succeeds by a save to that file, made now.
  claim if succeeds and old state.desk.revision > 0 {
    save called and state.keeper.problem is none and state.keeper.spare is none
  }

  if state.needs_last_save() { save(path, edit state) }

  if state.keeper.problem is some(problem) {
    reason = system.unquoted_line(problem)
    if state.keeper.is_in_file(path, state.desk.settled) {
      fail Failure { message: "the last save failed, but the study is in its file: {reason}" }
    }

    Console.print(study_file.encode(state.desk.settled))
    fail Failure { message: "can't save the study, so it's printed above: {reason}" }
  }

  if state.keeper.spare is some(spare) {
    file = state.keeper.file(path).display()
    fail Failure { message: "{exit_reason(spare.cause)}, so your work is in {file}" }
  }
}
