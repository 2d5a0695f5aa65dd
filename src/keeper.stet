// Keeps the study's file up to date, and never overwrites what someone else put there.
import file_changes { Snapshot }
import ./study { Study }
import ./study_file
import ./towns { Town }

pub type Keeper {
  // What the file held when it was last read or written.
  known: Frozen<Snapshot>,
  // What the last write would have put there, if it failed. It may have got there even so.
  attempt: Frozen<Snapshot>? = none,
  // Why the last save failed, if it did.
  pub readonly problem: Text? = none,
}

// A file that's missing gives a new study, and is made by the first save.
pub fn open(path: Path, take all: List<Town>) -> (Study, Keeper) {
  // There's no keeper, and so no saving, for a file that can't be read as a study.
  claim if succeeds {
    result.1.attempt is none
      and any file_changes.snapshot(_, _) returned found { found.bytes == result.1.known.bytes }
  }

  claim if succeeds and result.1.known.bytes is some(bytes) {
    identical(study_file.decode(bytes, old all), result.0)
  }

  known = file_changes.snapshot(path)
  opened = if known.bytes is some(bytes) { study_file.decode(bytes, all) } else { Study(all) }
  (opened, Keeper { known: Frozen.of(known) })
}

fn Keeper.holds(self, text: Str) -> Bool { @known.bytes is some(bytes) and bytes == text.bytes }

// Whether this is what the keeper read from the file, or wrote there, or tried to.
spec fn Keeper.has_seen(self, contents: Snapshot) -> Bool {
  contents.bytes == @known.bytes or (@attempt is some(last) and contents.bytes == last.bytes)
}

fn Keeper.write(edit self, path: Path, text: Str) {
  // A write can fail after its file is in place, which mustn't look like someone else's change.
  if @attempt is some(last) and file_changes.snapshot(path).bytes == last.bytes { @known = last }

  written = Frozen.of(Snapshot { bytes: copy text.bytes })
  @attempt = written
  @known.value.replace_if_unchanged(path, text)
  @known = written
  @attempt = none
}

pub fn Keeper.save(edit self, path: Path, current: Study) {
  // It writes just this study, and only over contents that it has seen.
  claim never uses files except [files.read, Snapshot.replace_if_unchanged]
  claim before Snapshot.replace_if_unchanged(expected, _, bytes, _) {
    (old self).has_seen(expected) and bytes == study_file.encode(current).bytes
  }

  // It never comes to take someone else's contents for its own.
  claim every contents: Snapshot {
    if @has_seen(contents) and not (old self).has_seen(contents) {
      contents.bytes is some(bytes) and bytes == study_file.encode(current).bytes
    }
  }

  // No failure is hidden.
  claim if @problem is none {
    @holds(study_file.encode(current)) and Snapshot.replace_if_unchanged never failed
  }

  claim if @problem is none and not (old self).holds(study_file.encode(current)) {
    Snapshot.replace_if_unchanged returned _
  }

  text = study_file.encode(current)
  if @problem is none and @holds(text) { return }
  @write(path, text) catch e {
    @problem = if e.reason is :changed { "another program has changed the file" } else { "{e}" }
    return
  }

  @problem = none
}
