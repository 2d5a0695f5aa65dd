# Reviews
Both bugs below have since been fixed. So have the overwritten work, the captions and the ditto marks, and "Set aside" now says which report is meant. README.md and NOTES.md say what holds today.

## 2027-01-07, a second review, at 025bb78
One new bug was found. The program wasn't changed, so the bug and the questions of the review below are still open.

### Bug: a long paste freezes the desk, for minutes on a large study
**Input.** Open the study that `write()` in test/large_study.py makes, at 120x40. On the map, paste the text of its own towns.csv (89 KB), as a stray middle click or Ctrl-Shift-V would after she has copied her list. The terminal sends that between `ESC [200~` and `ESC [201~`, as the desk asks it to. Then press `q`.

**The right answer.** The map has no use for a paste, so it should ignore this one and quit at once. It does that with a paste of 2.8 KB, and it opens the same 89 KB as a file in about a second.

**What it did.** It took 190 s to quit. Until a paste is over, the desk keeps a core busy, shows no message and answers no key, not even Ctrl-C. No curve changed, and a change made just before a paste was saved in time.

| Pasted | Seconds to quit, on the sample | On the large study |
|-|-|-|
| The first 100 lines, 2.8 KB | under 0.1 | under 0.1 |
| 300 lines, 8.7 KB | | 11 |
| 1,000 lines, 29 KB, and then Ctrl-C | 14 | 50 |
| All of it, 89 KB | 43 | 190 |

The delay begins somewhere between 2.8 and 5 KB.

### For the owner to decide
- **An island can't be regraded.** In the sample's "Two shocks", `>` on a X is refused with "every XI has to lie inside a X", since it lies apart from the other X. With the IX removed, `<` is refused too, with "every X has to lie inside a IX". So to make both islands a grade stronger or weaker, she has to remove one and draw it again. This follows from the rule of nesting, but README.md only warns about drawing from the outside in.
- **Two reports of one town make an unreadable mark in the figure.** With Posta's two rows of the ticket's case 6, and the VI set aside, the × and the ● print as one blot. There's no label, which the ticket allows, and the caption says only "Set aside: Posta". So a reader can't tell that it was the VI, or that a VIII still counts, though rule 13 in NOTES.md says that the report keeps its grade there. A ▲ with a ▼ prints as a star that isn't in the legend.
- **A drag with the mouse falls far behind on the large study.** After 500 moves in five seconds, the desk took another 68 s to catch up. The point ended in the right place. The review below found the same with a held key.

### What else was tried, with no fault found
- Two figures as pictures, one with a traced rival. The areas and centers of "Two shocks" matched a separate calculation, to 0.01 km² and 0.00001°.
- A read-only study, a read-only or unlistable folder, a limit on a file's size, a folder that's moved away and back, and names too long to publish under.
- Closing the terminal, four signals and Ctrl-C, each 20 ms after a change, and Ctrl-Z with `fg`. Each kept the change.
- Clicks whose bytes straddle 4 KB of waiting input while a save is due, a click behind the dialog for a name, and every page at 80x24.
- 23 odd lists of towns, with byte-order marks, other separators, short rows, repeated headers, half grades and escape codes. Each was read rightly or refused with a reason.
- Studies edited by hand, with an unknown or repeated field, six decimals, no text or the text twice. Each was refused and left as it was.

Not tried: a real terminal emulator, a GIS, and the figure in Helvetica or Arial.

## 2027-01-07, at c3d9331
One bug was found. The program wasn't changed.

### Bug: Esc is lost while the desk is behind, and the canceled drag is then saved
**Input.** Open the study that `write()` in test/large_study.py makes, at 120x40. Press `+++`, and Space to pick up the XII's point at 42.00000°N 12.67500°E. Press Left and Right in turn, 31 presses at 30 a second, which is one second at a key's repeat rate. Press Esc. Then press `h`, `h` and Space, half a second apart, as she would to go to a point and pick it up.

**The right answer.** No curve changes. README.md says "Esc puts it back", NOTES.md says that a drag isn't saved until the point is dropped, and the last Space only picks a point up. That's what happens if I wait ten seconds after Esc, and on the sample.

**What it did.** Neither Esc nor the first `h` had any effect. The point stayed held, the second `h` moved it, and Space dropped it. The study was saved with that point at 12.60668°E, some 5.6 km away, with no message. `u` is the only way back, if she notices.

It also happened after 61 presses with a whole second between Esc and the next key, with an arrow as that key, and with 1,400 towns and one interpretation of 11 curves of 60 points. It didn't with 1,400 towns and 8 curves of 40 points. On the large study each step of a drag took about 0.13 s, so a held key soon leaves the desk seconds behind.

### For the owner to decide
- **Saved work can be overwritten with no warning.** I set Posta aside, let it save, copied another study over the file, and quit. The exit code was 0, there was no spare, and the work was gone. README.md and NOTES.md both say so. Should quitting check the study's file, as it checks a spare?
- **Two captions overlook a report that's set aside.** With L'Aquila set aside, the figure's legend explains the new dashes beside "L'Aquila VII" as "No graded town within 15 km". The panel says that they have "no report in 15 km", its words for a lost one. The ticket says that such a report "never passes for a lost one", but asks for no new wording there.
- **A report can be set aside again without `s`.** I set Posta's VI aside, changed its row to VII, and later changed it back. It was set aside again. In between, the study's file still listed it, and no key could remove it. This is an open question in NOTES.md.
- **Ditto marks can swallow towns.** In a list typed by hand, give one row a lone `"` as its source, and another two rows later. Those three rows are read as one town, with no warning. That's correct CSV, and a spreadsheet wouldn't write it.

### What else was tried, with no fault found
- Most of the ticket's cases on the built program, `s` with a traced rival, and undoing it from another interpretation.
- 300 sittings of 500 random keys, clicks and resizes, from 1x1 to 250x70. Their lists had repeated rows, odd names, a lone town, a distant city or the poles. None panicked or wrote the list. The published verdicts, exceptions and shares without evidence matched a separate calculation in Python, and the published figures matched the saved ones.
- Two desks on one study, a study behind a link or a broken link, one cut short, one in a missing folder, and the list given as the study.
- Command letters typed into a name, a drag released off the map, and opening and publishing up to 20,000 towns, which took at most 3 s.

The figures were read as text, and not looked at as pictures. A read-only study wasn't tried.
