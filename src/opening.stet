// Reads the towns and the study when the program starts, or says why it can't.
import csv
import io
import json
import system
import ./desk { Desk }
import ./failure { Failure }
import ./keeper
import ./saving { State }
import ./study_file
import ./towns { Town }

fn load_towns(path: Path) -> List<Town> {
  towns.parse(io.read_text(path)) catch e {
    reason: LogLine = match e {
      io.Error(problem) => "{problem}"
      csv.ParseError(problem) => "{problem}"
      towns.BadLine(bad) => "line {bad.line}: {bad.problem.message}"
    }

    fail Failure { message: "can't read the towns: {reason}" }
  }
}

fn open_study(path: Path, take all: List<Town>) -> State {
  (opened, file) = keeper.open(path, all) catch e {
    reason: LogLine = match e {
      io.Error(problem) => "{problem}"
      json.Error(problem) => "{problem}"
      study_file.BadCurves(bad) =>
        "in {bad.interpretation}, {system.unquoted_line(bad.fault.message())}"
    }

    fail Failure { message: "can't open the study: {reason}" }
  }

  State(Desk(opened), file)
}

pub fn open(towns_path: Path, study_path: Path) -> State {
  open_study(study_path, load_towns(towns_path))
}
