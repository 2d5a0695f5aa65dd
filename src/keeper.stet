// Keeps the study's file up to date, and never overwrites what someone else put there. Once they
// have changed it, or it can't be read or replaced, the study goes to a spare file beside it.
import file_changes { Snapshot }
import io
import ./study { Study }
import ./study_file
import ./towns { Town }

// Why a file is left for a spare.
pub type Cause = changed | unreadable | read_only

pub type SpareNumber = Size where it >= 1

// `cause` is why the study's own file was left, whatever became of the spares before this one.
pub data Spare { number: SpareNumber, cause: Cause }

pub type Keeper {
  // Where saves go, once they've left the study's own file.
  pub readonly spare: Spare? = none,
  // What the file held when it was last read or written.
  known: Frozen<Snapshot>,
  // What the last write would have put there, if it failed. It may have got there even so.
  attempt: Frozen<Snapshot>? = none,
  // Why the last save failed, if it did.
  pub readonly problem: Text? = none,
  // Until a save has ended, whether or not it worked.
  is_first_save: Bool = true,
}

// The only files that are ever written: the study's own, which is number 0, and its spares.
pub fn file_for(path: Path, number: Size) -> Path {
  if number == 0 { path } else { "{path}.unsaved-{number}" }
}

fn Keeper.file_number(self) -> Size {
  claim (result > 0) == (@spare is not none)

  if @spare is some(spare) { spare.number } else { 0 }
}

// The file that saves go to. `path` is the study's own, here and below.
pub fn Keeper.file(self, path: Path) -> Path { file_for(path, @file_number()) }

pub fn name_of(file: Path) -> Text {
  "{file.name() else panic("a file beside the study has a name")}"
}

// A file that's missing gives a new study, and is made by the first save.
pub fn open(path: Path, take all: List<Town>) -> (Study, Keeper) {
  // There's no keeper, and so no saving, for a file that can't be read as a study.
  claim if succeeds {
    result.1.spare is none
      and result.1.attempt is none
      and any file_changes.snapshot(_, _) returned found { found.bytes == result.1.known.bytes }
  }

  claim if succeeds and result.1.known.bytes is some(bytes) {
    identical(study_file.decode(bytes, old all), result.0)
  }

  known = file_changes.snapshot(path)
  opened = if known.bytes is some(bytes) { study_file.decode(bytes, all) } else { Study(all) }
  (opened, Keeper { known: Frozen.of(known) })
}

fn Keeper.holds(self, text: Str) -> Bool { @known.bytes is some(bytes) and bytes == text.bytes }

// Whether this is what the keeper read from the file, or wrote there, or tried to.
spec fn Keeper.has_seen(self, contents: Snapshot) -> Bool {
  contents.bytes == @known.bytes or (@attempt is some(last) and contents.bytes == last.bytes)
}

// Whether `bytes` may go to `file`, on condition that it holds `expected`.
spec fn Keeper.may_replace(self, path: Path, file: Path, expected: Snapshot, bytes: [u8]) -> Bool {
  is_own =
    @has_seen(expected) or (@is_first_save and expected.bytes is some(same) and same == bytes)
  (is_own and identical(file, file_for(path, @file_number())))
    or (expected.bytes is none and any later: Size {
      later > @file_number() and identical(file, file_for(path, later))
    })
}

// Returns false, and writes nothing, if someone else has changed the file or taken its place.
fn Keeper.write_if_unchanged(edit self, path: Path, text: Str) -> Bool {
  {
    // A write can fail after its file is in place, which mustn't look like someone else's change.
    found = file_changes.snapshot(@file(path))
    if @attempt is some(last) and found.bytes == last.bytes { @known = last }

    written = Frozen.of(Snapshot { bytes: copy text.bytes })
    @attempt = written

    // The call below compares too, but calls a changed file `denied` if it's read-only.
    if found.bytes != @known.bytes { return false }
    @known.value.replace_if_unchanged(@file(path), text)
    @known = written
    @attempt = none
  } catch io.Error { reason: :changed | :is_folder | :not_file, .. } {
    return false
  }

  true
}

// Whether the file that saves go to has this study in it now.
pub fn Keeper.is_in_file(self, path: Path, current: Study) -> Bool {
  found = file_changes.snapshot(@file(path)) catch _ { return false }
  found.bytes is some(bytes) and bytes == study_file.encode(current).bytes
}

fn Keeper.move_to_spare(edit self, path: Path, cause: Cause) {
  var number = @file_number() + 1
  while io.exists(file_for(path, number)) { number += 1 }
  @spare = Spare { number, cause: @spare?.cause else cause }
  @known = Frozen.of(Snapshot { bytes: none })
  @attempt = none
}

// What keeps saves out of this file, unless the failure is of a kind that passes.
fn obstacle(file: Path, failure: io.Error) -> Cause? {
  if failure.reason is :busy | :canceled | :too_many { return none }
  _ = file_changes.snapshot(file) catch _ { return :unreadable }
  if failure.reason is :denied | :read_only { :read_only } else { none }
}

// Goes on from one file to the next, and fails unless the text ends up in one of them.
fn Keeper.write_somewhere(edit self, path: Path, text: Str) {
  // The keeper as it was at the first obstacle, and the failure that it met there.
  var blocked: (Keeper, io.Error)? = none
  loop {
    invariant if @file_number() == (old self).file_number() {
      identical(self, old self) and blocked is none
    } else {
      @file_number() > (old self).file_number() and @known.bytes is none and @attempt is none
    }

    {
      if @write_if_unchanged(path, text) { return }

      // Two desks that open together both save the same figures. A second try finds there what the
      // first one meant to write, and so accepts it.
      if @is_first_save and @spare is none and @write_if_unchanged(path, text) { return }

      @move_to_spare(path, :changed)
    } catch failure {
      cause = obstacle(@file(path), failure) else fail failure

      // If a new spare is no better, it's the folder that's at fault. The file that was left may do
      // again once that's mended.
      if blocked is some((before, first_failure)) {
        self = before
        fail first_failure
      }

      blocked = (copy self, failure)
      @move_to_spare(path, cause)
    }
  }
}

fn Keeper.needs_writing(self, path: Path, current: Study, text: Str) -> Bool {
  // A write that failed may or may not have reached the disk.
  if @problem is not none { return true }

  // The study has changed.
  if not @holds(text) { return true }

  // The file had this very text on opening, and a desk that only looks mustn't make a spare.
  if @is_first_save { return false }

  // Someone else may have changed the file, though she has nothing new for it.
  not @is_in_file(path, current)
}

pub fn Keeper.save(edit self, path: Path, current: Study) {
  // It writes just this study: to the file that it was using, over contents that it has seen, or
  // else to a later spare that doesn't exist.
  claim never uses files except [files.read, Snapshot.replace_if_unchanged]
  claim before Snapshot.replace_if_unchanged(expected, file, bytes, _) {
    bytes == study_file.encode(current).bytes
      and (old self).may_replace(path, file, expected, bytes)
  }

  // It never goes back to a file, and never comes to take someone else's contents for its own.
  claim @file_number() >= (old self).file_number()
  claim every contents: Snapshot {
    if @has_seen(contents)
        and (@file_number() > (old self).file_number() or not (old self).has_seen(contents)) {
      if contents.bytes is some(bytes) {
        bytes == study_file.encode(current).bytes
      } else {
        @file_number() > (old self).file_number()
      }
    }
  }

  // No failure is hidden.
  claim if @problem is none {
    @holds(study_file.encode(current))
      and (Snapshot.replace_if_unchanged never called
        or last Snapshot.replace_if_unchanged returned _)
  }

  claim if @problem is none and not (old self).holds(study_file.encode(current)) {
    Snapshot.replace_if_unchanged returned _
  }

  // After the first save, no file is taken on trust.
  claim if @problem is none and not old @is_first_save {
    Snapshot.replace_if_unchanged returned _ or Keeper.is_in_file returned true
  }

  text = study_file.encode(current)
  if @needs_writing(path, current, text) {
    @problem = none
    _ = @write_somewhere(path, text) catch e { @problem = "{e}" }
  }

  @is_first_save = false
}
