// Keeps the study's file up to date, and never overwrites what someone else put there.
import file_changes { Snapshot }
import ./study { Study }
import ./study_file
import ./towns { Town }

pub type Keeper {
  // What the file held when it was last read or written.
  known: Frozen<Snapshot>,
  // What the last write would have put there, if it failed. It may have got there even so.
  attempt: Frozen<Snapshot>? = none,
  // Why the last save failed, if it did.
  pub readonly problem: Text? = none,
}

// A file that's missing gives a new study, and is made by the first save.
pub fn open(path: Path, take all: List<Town>) -> (Study, Keeper) {
  known = file_changes.snapshot(path)
  opened = if known.bytes is some(bytes) { study_file.decode(bytes, all) } else { Study(all) }
  (opened, Keeper { known: Frozen.of(known) })
}

fn Keeper.holds(self, text: Str) -> Bool { @known.bytes is some(bytes) and bytes == text.bytes }

fn Keeper.write(edit self, path: Path, text: Str) {
  // A write can fail after its file is in place, which mustn't look like someone else's change.
  if @attempt is some(last) and file_changes.snapshot(path).bytes == last.bytes { @known = last }

  written = Frozen.of(Snapshot { bytes: copy text.bytes })
  @attempt = written
  @known.value.replace_if_unchanged(path, text)
  @known = written
  @attempt = none
}

pub fn Keeper.save(edit self, path: Path, current: Study) {
  text = study_file.encode(current)
  if @problem is none and @holds(text) { return }
  @write(path, text) catch e {
    @problem = if e.reason is :changed { "another program has changed the file" } else { "{e}" }
    return
  }

  @problem = none
}
