// Keeps the study's file up to date, and never overwrites what someone else put there. Once they
// have changed it, or it can't be read or replaced, the study goes to a spare file beside it.
import file_changes { Snapshot }
import io
import ./study { Study }
import ./study_file
import ./towns { Town }

// Why a file is left for a spare.
pub type Cause = changed | unreadable | read_only

pub type Keeper {
  // The number of the spare that saves go to. It's 0 while they go to the study's own file.
  pub readonly spare: Size = 0,
  // Why the study's own file was left, if it was.
  pub readonly cause: Cause? = none,
  // What the file held when it was last read or written.
  known: Frozen<Snapshot>,
  // What the last write would have put there, if it failed. It may have got there even so.
  attempt: Frozen<Snapshot>? = none,
  // Why the last save failed, if it did.
  pub readonly problem: Text? = none,
  // Until the first save is over.
  is_opening: Bool = true,
}
  claim (@cause is not none) == (@spare > 0)

// The only files that are ever written: the study's own, and its spares.
pub fn file_for(path: Path, spare: Size) -> Path {
  if spare == 0 { path } else { "{path}.unsaved-{spare}" }
}

pub fn name_of(file: Path) -> Text {
  "{file.name() else panic("a file beside the study has a name")}"
}

// A file that's missing gives a new study, and is made by the first save.
pub fn open(path: Path, take all: List<Town>) -> (Study, Keeper) {
  // There's no keeper, and so no saving, for a file that can't be read as a study.
  claim if succeeds {
    result.1.spare == 0
      and result.1.attempt is none
      and any file_changes.snapshot(_, _) returned found { found.bytes == result.1.known.bytes }
  }

  claim if succeeds and result.1.known.bytes is some(bytes) {
    identical(study_file.decode(bytes, old all), result.0)
  }

  known = file_changes.snapshot(path)
  opened = if known.bytes is some(bytes) { study_file.decode(bytes, all) } else { Study(all) }
  (opened, Keeper { known: Frozen.of(known) })
}

fn Keeper.holds(self, text: Str) -> Bool { @known.bytes is some(bytes) and bytes == text.bytes }

// Whether this is what the keeper read from the file, or wrote there, or tried to.
spec fn Keeper.has_seen(self, contents: Snapshot) -> Bool {
  contents.bytes == @known.bytes or (@attempt is some(last) and contents.bytes == last.bytes)
}

// Whether `bytes` may go to `file`, on condition that it holds `expected`.
spec fn Keeper.may_replace(self, path: Path, file: Path, expected: Snapshot, bytes: [u8]) -> Bool {
  is_own = @has_seen(expected) or (@is_opening and expected.bytes is some(same) and same == bytes)
  (is_own and identical(file, file_for(path, @spare)))
    or (expected.bytes is none
      and any later: Size { later > @spare and identical(file, file_for(path, later)) })
}

fn Keeper.write(edit self, path: Path, text: Str) {
  // A write can fail after its file is in place, which mustn't look like someone else's change.
  found = file_changes.snapshot(path)
  if @attempt is some(last) and found.bytes == last.bytes { @known = last }

  written = Frozen.of(Snapshot { bytes: copy text.bytes })
  @attempt = written

  // The call below compares too, but calls a changed file `denied` if it's read-only.
  if found.bytes != @known.bytes { fail io.error(path, :changed) }
  @known.value.replace_if_unchanged(path, text)
  @known = written
  @attempt = none
}

// Whether the file that saves go to has this study in it now.
pub fn Keeper.is_in_file(self, path: Path, current: Study) -> Bool {
  found = file_changes.snapshot(file_for(path, @spare)) catch _ { return false }
  found.bytes is some(bytes) and bytes == study_file.encode(current).bytes
}

fn Keeper.move_to_spare(edit self, path: Path, cause: Cause) {
  var next = @spare + 1
  while io.exists(file_for(path, next)) { next += 1 }
  @spare = next
  if @cause is none { @cause = cause }
  @known = Frozen.of(Snapshot { bytes: none })
  @attempt = none
}

// Fails unless the text ends up in some file.
fn Keeper.write_or_move(edit self, path: Path, text: Str) {
  loop {
    invariant if @spare == old @spare {
      identical(self, old self)
        or (old @is_opening and not @is_opening and every contents: Snapshot {
          if @has_seen(contents) {
            (old self).has_seen(contents) or (contents.bytes is some(bytes) and bytes == text.bytes)
          }
        })
    } else {
      @spare > old @spare and @known.bytes is none and @attempt is none and not @is_opening
    }

    @write(file_for(path, @spare), text) catch e {
      if e.reason is not :changed | :is_folder | :not_file { fail e }

      // Two desks that open together both save the same figures, which a second try accepts.
      if not replace(edit @is_opening, false) { @move_to_spare(path, :changed) }
      continue
    }

    return
  }
}

// What keeps saves out of this file, unless the failure is of a kind that passes.
fn obstacle(file: Path, failure: io.Error) -> Cause? {
  if failure.reason is :busy | :canceled | :too_many { return none }
  _ = file_changes.snapshot(file) catch _ { return :unreadable }
  if failure.reason is :denied | :read_only { :read_only } else { none }
}

fn Keeper.write_past_obstacle(edit self, path: Path, text: Str) {
  @write_or_move(path, text) catch failure {
    cause = obstacle(file_for(path, @spare), failure) else fail failure
    blocked = copy self
    @move_to_spare(path, cause)
    @is_opening = false
    @write_or_move(path, text) catch again {
      if obstacle(file_for(path, @spare), again) is none { fail again }

      // It's the folder that's at fault, so the file may do again once that's mended.
      self = blocked
      fail failure
    }
  }
}

pub fn Keeper.save(edit self, path: Path, current: Study) {
  // It writes just this study: to the file that it was using, over contents that it has seen, or
  // else to a later spare that doesn't exist.
  claim never uses files except [files.read, Snapshot.replace_if_unchanged]
  claim before Snapshot.replace_if_unchanged(expected, file, bytes, _) {
    bytes == study_file.encode(current).bytes
      and (old self).may_replace(path, file, expected, bytes)
  }

  // It never goes back to a file, and never comes to take someone else's contents for its own.
  claim @spare >= old @spare
  claim every contents: Snapshot {
    if @has_seen(contents) and (@spare > old @spare or not (old self).has_seen(contents)) {
      if contents.bytes is some(bytes) {
        bytes == study_file.encode(current).bytes
      } else {
        @spare > old @spare
      }
    }
  }

  // No failure is hidden.
  claim if @problem is none {
    @holds(study_file.encode(current))
      and (Snapshot.replace_if_unchanged never called
        or last Snapshot.replace_if_unchanged returned _)
  }

  claim if @problem is none and not (old self).holds(study_file.encode(current)) {
    Snapshot.replace_if_unchanged returned _
  }

  // After the first save, no file is taken on trust.
  claim if @problem is none and not old @is_opening {
    Snapshot.replace_if_unchanged returned _ or Keeper.is_in_file returned true
  }

  text = study_file.encode(current)

  // Someone else may have changed the file, even if she has nothing new for it.
  if @problem is not none or not @holds(text) or not (@is_opening or @is_in_file(path, current)) {
    @problem = none
    _ = @write_past_obstacle(path, text) catch e { @problem = "{e}" }
  }

  @is_opening = false
}
