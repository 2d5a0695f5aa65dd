# Notes

## Rules that must always hold
1. My curves never cross or touch, neither each other nor themselves. A stronger curve always lies inside a weaker one, and never the other way round.
2. Unless I set its report aside, a town that I graded with a range agrees with any band in that range, and is marked only if no grade in the range fits.
3. A town with no surviving report is never treated as undamaged. It neither agrees nor disagrees, it's no evidence for a curve, and in neither published file does it get a grade or look undamaged.
4. A report that's set aside counts for nothing, but never passes for a lost one. It neither agrees nor disagrees, and is no exception and no evidence. It keeps its grade on the screen and in both published files, which say that it's set aside. Nothing says that a dash beside it has no report or graded town nearby. Setting it aside moves no curve, and taking it back restores every verdict, dash and exception exactly.
5. Working on one interpretation never changes a rival.
6. My work isn't lost. While the folder can be written, a finished change is in the study's file, or in the spare that the desk names, within two seconds and when I quit. Otherwise the desk tells me that it couldn't save. If someone else overwrites saved work, the next save or quitting notices. What was saved comes back as I drew it, with the areas, centers and exceptions of those very curves.
7. Nobody else's work is lost. A study or a spare that can't be read, or that someone else made or changed, is never overwritten. Publishing replaces no file, and my list of towns is never written.
8. What I publish is what the desk measured: the same outlines, dashes, verdicts and figures. Curves that are apart never cross or touch in either file, however closely I look at their coordinates. Publishing changes nothing in the study, and never delays a save beyond its two seconds.
9. No label misleads. A grade never stands on a curve of another grade, in the figure or on the screen. In the figure, each town's label belongs plainly to its own mark, and no curve runs through its report.
10. A paste never acts as keys. Outside a name it does nothing, and after one of up to 100 KB the next key is answered within two seconds.
11. A drag that I cancel is never saved. Esc works, and so does the key after it, however far behind the desk is.

## Other rules

### Grades and curves
- Grades are those of the MCS scale, on which I means that a chronicle says nothing was felt. Curves are graded II to XII, and need at least three points.
- A curve only says "at least this hard inside, and less outside". So between a VI and a VIII the band is VI-VII, inside the strongest curve it runs up to XII, and outside the weakest it runs down to I. A pocket of weaker shaking can't be drawn, so its towns stay exceptions.
- A curve contradicts a town inside it whose whole range is weaker, and a town outside every curve of its grade whose whole range is at least that grade. The second kind is listed under each island of that grade.
- "Nearby" is 15 km at first, and each interpretation keeps its own distance. A report of any grade is evidence, unless it's set aside.
- An area is all that a curve encloses, stronger curves included. The center is that area's center of gravity on the map.
- A place is kept to 0.00001°. A curve can't cross the 180th meridian or a pole.

### Editing
- A point that's dragged stops at its last allowed place. Removing or regrading a curve is refused too if it would break the nesting.
- Space, `x` and a click take a point in the cursor's own cell before any other, and there the selected curve's first. Space pans to the nearest point if that's off the screen. Placing a point on a draft's first point closes the curve.
- There's one history for the whole sitting. Undo and redo open the interpretation that they change, and the status line names it if it's another. One that they take away, such as a copy whose making is undone, needn't be the open one. Publishing is no step to undo.
- A copy of an interpretation takes along what's set aside, and a blank one starts with nothing.
- A study keeps a report that's set aside but matches no row, so a row that I change back is set aside again. Until then, that report isn't shown, counted or published.
- `s` on the map counts as going to that town, so the status line stays on it in a crowded cell, and `e` goes on from there.

### The screen
- Picking up, dropping, starting or ending a draft, and messages about saving all leave the map where it is, at any size. On the map's page those messages are at the top of the panel.
- A cell with several towns shows, names and describes just one, and a label with no room is left out. For both, the town that I've gone to comes first, then those that disagree, then those that are set aside, then the other graded ones. A curve's point never hides a town that disagrees or is set aside, and only those towns' grades may hide a line. A blank cell parts × from its grade, and hides any line there.
- A curve's grade only takes room that towns, their labels and points have left, and keeps off a curve of another grade even in a dash's gap. A draft doesn't count as a curve.
- A traced rival has its own dashes and no grades, here and in the figure. On the screen it's hidden wherever it shares a cell with an open curve.
- The scale bar is right from west to east, in the middle of the screen.
- With any report set aside, the panel explains ×, and the rivals page counts them for each interpretation. In the list of towns, they stand among those that don't disagree. Undo and redo work there too, and the selected town stays selected.
- On the rivals page, the wheel scrolls too. When the rows don't all fit, its status line names the keys that scroll. Its columns, and the panel's, widen to keep long names and areas in line.

### Saving
- The study is a JSON file. Each curve has its points, area, center, share without evidence and exceptions. An interpretation that sets reports aside lists them in `set_aside`, each with its `town`, `place`, and `low` and `high` grades.
- A change of mine is any finished one, even if I've undone it. Opening another interpretation is one too. Opening a study works its figures out again and saves them if they differ, which is no change of mine.
- A change's two seconds run from when it takes effect, however many keys are waiting. A signal keeps it, but drops the keys that haven't been acted on. Ctrl-Z saves before it suspends.
- Any save, even that of new figures on opening, goes on to the next spare if the file in use has been changed or removed, or is unreadable or read-only. The exceptions are a folder that can't be written either, and two desks that open together and save the same figures. Any later change by another desk counts, even if it's the same as mine. The whole study is saved there from then on, and the screen says why its own file was left. A spare takes the first higher number that's free, and anything with its name takes a number, even a folder or a broken link.
- If a save fails for any other reason, the screen says so and it's tried again. If it still fails at the end, the exit code is 1, and the study is printed unless its last state is in the file.
- Quitting, Ctrl-C and a signal all check the file after a change of mine, and also whenever saves go to a spare. Otherwise they leave someone else's file as it is, with no spare.

### Publishing
- `p` saves any change first, and later keys wait until it has published. The status line names the files, or says why there are none.
- The files are named after the study's own file, even when saves go to a spare, and anything with either name takes that number. If the GIS file can't be written, the new figure is removed again. If both names don't fit the status line, the second is just `.geojson`.
- The figure is the same whatever the zoom, selection or terminal size. North is up, proportions are true at its middle latitude, and its text stays text. Its marks are smaller when there are many towns. Its frame takes in a traced rival, which alters no verdict and doesn't count in placing any label.
- The legend explains dashes by "counted report" if the open interpretation sets aside any row of the list, and otherwise by "graded town". It names any reports that a traced rival sets aside, since its dashes depend on them.
- Beneath the curves' figures come the towns that are set aside, each with its report, as in "Posta VI". A list of exceptions, or of towns set aside, is in their file's order. In the figure it has at most twenty names, and then says how many more there are. Names are published as written, but a character that SVG can't hold becomes a space there.
- No label covers another or a town's mark. Grades get the room first, then towns that disagree or are set aside, then those with no report, which could else be taken for a neighbor.
- A curve's grade is in a box that stands on that curve and touches no other, not even an island of the same grade. If there's no such place, or the box would hide too much of a small curve, a line joins the two. A town's label needs a line unless it's strictly nearest to its own mark, from the edge of the text to the middle of a mark. A curve may cross its name, and isn't blanked out there, but even a gap between dashes may not cross its report.
- A joining line is straight, solid, 0.1 mm wide and as short as there's room for. It may cross curves, but no label, other town's mark or other joining line. A grade's line ends clear of all other curves. No line leaves a mark whose middle is under another, and towns at all but the same place get no labels.
- A published dash begins and ends exactly on the outline, to the nearest millionth of an edge, so those places have more than five decimals. A curve with no evidence at all is one closed dashed line.
- The GIS file is a feature collection, whose features come in this order:

| `kind` | Geometry | Other properties |
|-|-|-|
| `curve`, weakest first | A polygon of every corner of the measured outline, counterclockwise | `grade`, `area_km2`, `center`, `percent_without_evidence`, and `exceptions` as a list of names |
| `dashed` | A line for each unbroken stretch without evidence | its curve's `grade` |
| `town`, in their file's order | A point | `name`, `source`, `report`, `low`, `high`, `band`, and a `verdict` of `agrees`, `stronger`, `weaker`, `set aside` or `no report`. For the last, `report`, `low` and `high` are null |
