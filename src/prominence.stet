// Which towns come first when there isn't room for all of them. The lowest rank goes first.
import ./verdicts { Verdict }

// Decides which town a crowded cell shows, and whose labels are written first.
pub table rank_on_screen(verdict: Verdict) -> Int {
  :stronger or :weaker => 1
  :set_aside           => 2
  :agrees              => 3
  :no_report           => 4
}

// Whether a town's mark covers a curve's point, and its grade may cover a line. A report that she
// has set aside is as easy to find as one that disagrees.
pub fn stands_out_on_screen(verdict: Verdict) -> Bool { verdict.disagrees or verdict == :set_aside }

// Decides whose labels are placed first. On paper, a town with no report and no label could be
// taken for the one whose label is nearest, so it comes before those that agree.
pub table rank_in_figure(verdict: Verdict) -> Int {
  :stronger or :weaker or :set_aside => 1
  :no_report                         => 2
  :agrees                            => 3
}
