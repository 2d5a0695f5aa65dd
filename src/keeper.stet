// Keeps the study's file up to date, and never overwrites what someone else put there.
import file_changes { Snapshot }
import ./study { Study }
import ./study_file
import ./towns { Town }

pub type Keeper {
  // What the file held when it was last read or written.
  known: Frozen<Snapshot>,
  // Why the last save failed, if it did.
  pub readonly problem: Text? = none,
}

// A file that's missing gives a new study, and is made by the first save.
pub fn open(path: Path, take all: List<Town>) -> (Study, Keeper) {
  known = file_changes.snapshot(path)
  opened = if known.bytes is some(bytes) { study_file.decode(bytes, all) } else { Study(all) }
  (opened, Keeper { known: Frozen.of(known) })
}

fn Keeper.holds(self, text: Str) -> Bool { @known.bytes is some(bytes) and bytes == text.bytes }

pub fn Keeper.save(edit self, path: Path, current: Study) {
  text = study_file.encode(current)
  if @problem is none and @holds(text) { return }
  @known.value.replace_if_unchanged(path, text) catch e {
    @problem = if e.reason is :changed { "another program has changed the file" } else { "{e}" }

    // A save can fail after its file is in place, which mustn't look like someone else's change.
    found = file_changes.snapshot(path) catch _ { return }
    if found.bytes is some(bytes) and bytes == text.bytes { @known = Frozen.of(found) }
    return
  }

  @known = Frozen.of(Snapshot { bytes: copy text.bytes })
  @problem = none
}
