// The towns and the rival interpretations of them, one of which is open for changes.
import ./contours { Contours }
import ./evidence { Reach }
import ./findings { Findings }
import ./plane { Point }
import ./setting_aside { ReportId }
import ./towns { Town }

// What the archivist decides. Everything else is worked out from it.
pub data Interpretation {
  name: Text,
  reach: Reach = evidence.usual_reach,
  contours: Contours = Contours.new(),
  // Some of these may match no town, if her list has changed.
  set_aside: List<ReportId> = [],
}

pub fn Interpretation.corners(self) -> List<Point> {
  @contours.curves.flat_map(curve => curve.outline)
}

pub type Study {
  pub readonly towns: Frozen<List<Town>>,
  pub readonly rivals: List<Interpretation>,
  pub readonly findings: List<Frozen<Findings>>,
  pub readonly open: Size,
}
  claim @open < @rivals.size
  // The findings are never out of date.
  claim @findings.size == @rivals.size and every index, rival in @rivals {
    identical(@findings[index], findings_for(@towns, rival.contours, rival.reach, rival.set_aside))
  }

  claim every method { @towns == old @towns }

// Nothing but the open interpretation has changed, and it's still the open one.
pub spec fn keeps_rivals(before: Study, after: Study) -> Bool {
  after.open == before.open
    and after.rivals.size == before.rivals.size
    and every index, rival in before.rivals { index == before.open or after.rivals[index] == rival }
}

// `smaller` has all of `larger`'s interpretations as they are, but for the open one.
pub spec fn lacks_open(larger: Study, smaller: Study) -> Bool {
  smaller.rivals == larger.rivals[..larger.open] + larger.rivals[larger.open + 1..]
}

fn findings_for(
  all: [Town],
  drawn: Contours,
  reach: Reach,
  set_aside: [ReportId],
) -> Frozen<Findings> {
  Frozen.of(findings.assess(all, drawn, reach, set_aside))
}

pub fn Study.of(take all: List<Town>, take rivals: List<Interpretation>, open: Size) -> Study {
  require open < rivals.size

  found = rivals.map(rival => findings_for(all, rival.contours, rival.reach, rival.set_aside))
  Study { towns: Frozen.of(all), rivals, findings: found, open }
}

pub fn Study.new(take all: List<Town>) -> Study {
  Study.of(all, [Interpretation { name: "Interpretation 1" }], 0)
}

// The open interpretation.
pub fn Study.current(self) -> read Interpretation { @rivals[@open] }

pub fn Study.current_findings(self) -> read Findings { @findings[@open].value }

// The places that a fitted map always shows.
pub fn Study.landmarks(self) -> List<Point> {
  @towns.map(town => town.place) + @current().corners()
}

// Replaces the open interpretation.
pub fn Study.revise(edit self, take revised: Interpretation) {
  claim @open == old @open and @rivals.size == old @rivals.size
  claim @rivals[@open] == old revised
  claim every index, rival in old @rivals { index == @open or @rivals[index] == rival }

  @findings[@open] = findings_for(@towns, revised.contours, revised.reach, revised.set_aside)
  @rivals[@open] = revised
}

pub fn Study.switch_to(edit self, index: Size) {
  require index < @rivals.size

  claim @open == index and @rivals == old @rivals

  @open = index
}

// Adds an interpretation, and opens it.
pub fn Study.add(edit self, take rival: Interpretation) {
  claim @rivals == old @rivals + [old rival] and @open == old @rivals.size

  @open = @rivals.size
  @findings.push(findings_for(@towns, rival.contours, rival.reach, rival.set_aside))
  @rivals.push(rival)
}

// Removes the open interpretation, and opens the one before it if there is one.
pub fn Study.remove(edit self) {
  require @rivals.size > 1

  claim @rivals == (old @rivals)[..old @open] + (old @rivals)[old @open + 1..]

  @rivals.remove(@open)
  @findings.remove(@open)
  if @open > 0 { @open -= 1 }
}

pub fn Study.unused_name(self) -> Text {
  var number = @rivals.size + 1
  while @rivals.any(rival => rival.name == "Interpretation {number}") { number += 1 }
  "Interpretation {number}"
}
