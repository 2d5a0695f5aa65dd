// Decides whether the desk can publish, and says how that went. The publisher writes the files.
import ./desk
import ./figure
import ./gis_file
import ./keeper { name_of }
import ./publisher
import ./saving { State, save }
import ./view

// Writes the open interpretation's figure and GIS file, and returns what to tell her.
pub fn publish(path: Path, edit state: State) -> Text {
  claim identical(state.desk, old state.desk)
  claim before publisher.write(to, drawing, features) {
    identical(to, path)
      and (old state).desk.mode is :browsing
      and drawing == figure.encode((old state).desk.settled, (old state).desk.traced)
      and features == gis_file.encode((old state).desk.settled)
  }

  // No change waits for it to be saved.
  claim before publisher.write(_, _, _) { (old state).is_saved() or save called }

  if desk.unfinished_work(state.desk.mode) is some(work) { return "Not published: {work} first." }

  // The timer that saves can't run until this is over.
  if not state.is_saved() { save(path, edit state) }

  current = state.desk.settled
  (drawing, features) = (figure.encode(current, state.desk.traced), gis_file.encode(current))
  number = publisher.write(path, drawing, features) catch e {
    return "Not published: {e.reason.error()}"
  }

  first = "Published {name_of(publisher.figure_path(path, number))} and"
  both = "{first} {name_of(publisher.gis_path(path, number))}"
  if view.fits_status_line(state.desk, both) { both } else { "{first} .geojson" }
}
