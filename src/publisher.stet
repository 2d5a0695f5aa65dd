// Puts a figure and a GIS file beside the study, under names that nothing has yet.
import file_changes { Snapshot }
import io

pub fn figure_path(path: Path, number: Size) -> Path { "{path}.map-{number}.svg" }
pub fn gis_path(path: Path, number: Size) -> Path { "{path}.map-{number}.geojson" }

// The figure comes first, so of two desks that want one number, only one goes on to its GIS file.
fn write_pair(path: Path, number: Size, figure: Str, gis: Str) {
  io.save_new(figure_path(path, number), figure)
  io.save_new(gis_path(path, number), gis) catch failure {
    // If this fails too, the figure that stays is whole, and the first failure is the one to tell.
    Snapshot { bytes: copy figure.bytes }.remove_if_unchanged(figure_path(path, number)) catch _ {}
    fail failure
  }
}

// Returns the number of the two files.
pub fn write(path: Path, figure: Str, gis: Str) -> Size {
  // It replaces nothing, and only makes files with a map's name.
  claim never uses files except [files.read, io.save_new, Snapshot.remove_if_unchanged]
  claim before io.save_new(file, bytes, _) {
    any tried: Size {
      (identical(file, figure_path(path, tried)) and bytes == figure.bytes)
        or (identical(file, gis_path(path, tried)) and bytes == gis.bytes)
    }
  }

  // It only removes a file that it has made, and that's still as it made it.
  claim before Snapshot.remove_if_unchanged(expected, file) {
    any io.save_new(made, bytes, _) returned _ {
      identical(made, file) and expected.bytes is some(same) and same == bytes
    }
  }

  // No failure is hidden.
  claim if succeeds {
    any io.save_new(file, _, _) returned _ { identical(file, figure_path(path, result)) }
      and any io.save_new(file, _, _) returned _ { identical(file, gis_path(path, result)) }
  }

  var number: Size = 0
  loop {
    number += 1
    if io.exists(figure_path(path, number)) or io.exists(gis_path(path, number)) { continue }

    // A signal mustn't come between the two.
    as_cleanup(() => write_pair(path, number, figure, gis)) catch io.Error { reason: :exists, .. } {
      continue
    }

    return number
  }
}
