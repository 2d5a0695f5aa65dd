# Notes

## Open questions about the spec
- Is opening another interpretation "a change of mine", for the check at quitting? It's taken as one, since it's saved in the study. So if I only look at a rival, and someone then overwrites the file, quitting makes a spare.
- Should a town's name be allowed to run over two lines? The rule for ditto marks usually refuses one, since its last line has the row's own latitude and longitude in their columns. It's built as the ticket words it, so the same goes for any cell to the left of those columns.

## Rules that must always hold
1. My curves never cross or touch, neither each other nor themselves.
2. A stronger curve always lies inside a weaker one, and never the other way round.
3. Unless I set its report aside, a town that I graded with a range agrees with any band in that range, and is marked only if no grade in the range fits.
4. A town with no surviving report is never treated as undamaged. It neither agrees nor disagrees, and it's no evidence for a curve.
5. Working on one interpretation never changes a rival.
6. What I saved, in the study's file or in a spare, comes back as I drew it, with the areas, centers and exceptions of those very curves. A file that can't be read, or that someone else made or changed, is never overwritten, be it the study or a spare.
7. While the folder can be written, every change that I finished two seconds ago is in the study's file or in the spare that the screen names. If someone else overwrites work that was saved, the next save or quitting notices.
8. What I publish is what the desk measured: the same outlines, dashes, verdicts and figures. Curves that are apart never cross or touch in either file, however closely I look at their coordinates.
9. Publishing replaces no file, and changes nothing in the study. It never delays a save beyond its two seconds.
10. In neither published file does a town with no report get a grade, or look undamaged.
11. A grade never stands on a curve of another grade, in the figure or on the screen.
12. In the figure, each town's label belongs plainly to its own mark, and no curve runs through its report.
13. A report that's set aside counts for nothing, but never passes for a lost one. It neither agrees nor disagrees, and is no exception and no evidence. It keeps its grade on the screen and in both published files, which say that it's set aside. Nothing says that a dash beside it has no report or graded town nearby.
14. Taking a report back restores every verdict, dash and exception exactly.
15. `s` moves no curve, and my list of towns is never written.
16. A paste never acts as keys. Outside a name it does nothing, and after one of up to 100 KB the next key is answered within two seconds.
17. A drag that I cancel is never saved. Esc works, and so does the key after it, however far behind the desk is.
18. When I quit, my finished changes are in the study or in a spare that the desk names, or it tells me that it couldn't save them.

## Other rules
- Grades are I to XII, as on the MCS scale that Italian catalogues use. I means that a chronicle says nothing was felt.
- A curve only says "at least this hard inside, and less outside". So between a VI and a VIII the band is VI-VII, inside the strongest curve it runs up to XII, and outside the weakest it runs down to I.
- A pocket of weaker shaking can't be drawn, so its towns stay exceptions.
- "Nearby" is 15 km at first, and each interpretation keeps its own distance. Any graded town counts, whatever its grade, unless it's set aside.
- There's one history for the whole sitting, so undo takes back her last change wherever that was. To keep rule 5, undo and redo open the interpretation that they change. One that they take away, such as a copy whose making is undone, needn't be the open one.
- When undo or redo opens another interpretation, the status line says so and names it.
- A town exactly on a curve is inside it.
- A curve contradicts a town inside it whose whole range is weaker, and a town outside every curve of its grade whose whole range is at least that grade. The second kind is listed under each island of that grade.
- Curves are graded II to XII, and need at least three points.
- A point that's dragged stops at its last allowed place. Removing or regrading a curve is refused too if it would break the nesting.
- Space, x and a click take a point in the cursor's own cell before any other, and there the selected curve's first.
- Placing a point on a draft's first point closes the curve. A draft isn't saved, and nor is a drag until the point is dropped.
- An area is all that a curve encloses, stronger curves included. The center is that area's center of gravity on the map.
- A place is kept to 0.00001°. A curve can't cross the 180th meridian or a pole.
- The scale bar is right from west to east, in the middle of the screen.
- A traced rival has its own dashes, and is hidden wherever it shares a cell with an open curve.
- A cell with several towns shows, names and describes just one: the one that she has gone to, or else one that disagrees, or else one that's set aside, or else a graded one.
- On a crowded map, a label with no room is left out, and towns that disagree get the room first, then those that are set aside. A curve's point hides neither, and only their grades may hide a line.
- `s` on the map counts as going to that town, so the status line stays on it in a crowded cell, and `e` goes on from there.
- A copy of an interpretation takes along what's set aside, and a blank one starts with nothing.
- A study keeps a report that's set aside but matches no row, so a row that she changes back is set aside again. Until a row matches, that report isn't shown, counted or published.
- In the list of towns, one that's set aside stands among those that don't disagree. Undo and redo work there too, and the selected town stays selected.
- With any report set aside, the panel explains ×, and the rivals page counts them for each interpretation.
- On the screen's map, a blank cell parts × from its grade, on either side, and hides any line there.
- On the screen, a curve's grade is in brackets on its line. It only takes room that towns, their labels and points have left, and no cell that a curve of another grade passes through, even in a dash's gap. It's left out if there's no such place. A draft doesn't count as a curve. A traced rival has no grades, there or in the figure.
- On the rivals page, the wheel scrolls too. When the rows don't all fit, its status line names the keys that scroll. Its columns, and the panel's, widen to keep long names and areas in line.
- Picking up, dropping, starting or ending a draft, and messages about saving all leave the map where it is, at any size. On the map's page those messages are at the top of the panel.
- Space pans to the nearest point if that's off the screen.
- Opening a study works its figures out again from the towns as they are now, and saves them if they differ.
- A finished change is saved within two seconds of taking effect, however many keys are waiting. A signal keeps it too, but drops the keys that haven't been acted on. Ctrl-Z saves before it suspends.
- A study that has become unreadable, or is read-only, gets a spare too, unless the folder can't be written either. So does a spare. The screen says why the study's own file was left. Any save counts, even that of new figures on opening.
- If a save fails for any other reason, the screen says so and it's tried again. If it still fails at the end, the exit code is 1, and the study is printed unless its last state is in the file.
- Two desks that open together and save the same figures need no spare. Any later change by another desk counts, even if it's the same as hers.
- A spare's number only goes up during a run. Anything with that name takes a number, even a folder or a broken link.
- If she has changed anything, or saves go to a spare, quitting checks that the file still holds her work, and writes the next spare if it doesn't. So do Ctrl-C and a signal. A change that she has undone counts, but new figures on opening don't.
- `p` saves any change first, and later keys wait until it has published. The files are named after the study's own file, even when saves go to a spare. If both names don't fit the status line, the second is just `.geojson`.
- Anything with either name takes a map's number. If the GIS file can't be written, the new figure is removed again.
- While a point is held or a draft is open, `p` writes nothing and says why. It's no step to undo.
- The figure is the same whatever the zoom, selection or terminal size. Its frame takes in a traced rival, which keeps its own dashes and alters no verdict. The legend names any towns that the rival sets aside, with their reports, since its dashes depend on them.
- The legend explains dashes by "counted report" if the open interpretation sets aside any row of the list, and otherwise by "graded town", whatever a traced rival sets aside.
- In the figure, no label covers another or a town's mark, and one with no room is left out. Grades get the room first, then towns that disagree or are set aside, then those with no report, which could else be taken for a neighbor. Marks are smaller when there are many towns.
- In the figure, a grade's box stands on its own curve and touches no other, not even an island of the same grade. If there's no such place, or the box would hide too much of a small curve, a line joins it to that curve, and ends clear of all others. A grade with neither is left out.
- In the figure, a town's label is nearer to its own mark than to any other, from the edge of the text to the middle of a mark, or else a line joins it to its own. A tie needs the line. Towns whose marks are at one place, or all but, get no labels, since a line would meet both. No line leaves a mark whose middle is under another.
- A curve may cross the name in a town's label, and isn't blanked out there. A label is left out if it has no place with its report clear of the open curves, gaps between dashes included.
- A joining line is straight, solid, 0.1 mm wide and as short as there's room for. It may cross curves, but no label, other town's mark or other joining line. A traced rival's curves don't count in placing any label.
- In the figure, a list of exceptions, or of towns set aside, is in their file's order. It has at most twenty names, and then says how many more there are.
- Names are published as written. A character that SVG can't hold becomes a space there.
- A published dash begins and ends exactly on the outline, to the nearest millionth of an edge, so those places have more than five decimals. A curve with no evidence at all is one closed dashed line.
