# Reviews

## 2027-01-07, at c3d9331
One bug was found. The program wasn't changed.

### Bug: Esc is lost while the desk is behind, and the canceled drag is then saved
**Input.** Open the study that `write()` in test/large_study.py makes, at 120x40. Press `+++`, and Space to pick up the XII's point at 42.00000°N 12.67500°E. Press Left and Right in turn, 31 presses at 30 a second, which is one second at a key's repeat rate. Press Esc. Then press `h`, `h` and Space, half a second apart, as she would to go to a point and pick it up.

**The right answer.** No curve changes. README.md says "Esc puts it back", NOTES.md says that a drag isn't saved until the point is dropped, and the last Space only picks a point up. That's what happens if I wait ten seconds after Esc, and on the sample.

**What it did.** Neither Esc nor the first `h` had any effect. The point stayed held, the second `h` moved it, and Space dropped it. The study was saved with that point at 12.60668°E, some 5.6 km away, with no message. `u` is the only way back, if she notices.

It also happened after 61 presses with a whole second between Esc and the next key, with an arrow as that key, and with 1,400 towns and one interpretation of 11 curves of 60 points. It didn't with 1,400 towns and 8 curves of 40 points. On the large study each step of a drag took about 0.13 s, so a held key soon leaves the desk seconds behind.

### For the owner to decide
- **Saved work can be overwritten with no warning.** I set Posta aside, let it save, copied another study over the file, and quit. The exit code was 0, there was no spare, and the work was gone. README.md and NOTES.md both say so. Should quitting check the study's file, as it checks a spare?
- **Two captions overlook a report that's set aside.** With L'Aquila set aside, the figure's legend explains the new dashes beside "L'Aquila VII" as "No graded town within 15 km". The panel says that they have "no report in 15 km", its words for a lost one. The ticket says that such a report "never passes for a lost one", but asks for no new wording there.
- **A report can be set aside again without `s`.** I set Posta's VI aside, changed its row to VII, and later changed it back. It was set aside again. In between, the study's file still listed it, and no key could remove it. This is an open question in NOTES.md.
- **Ditto marks can swallow towns.** In a list typed by hand, give one row a lone `"` as its source, and another two rows later. Those three rows are read as one town, with no warning. That's correct CSV, and a spreadsheet wouldn't write it.

### What else was tried, with no fault found
- Most of the ticket's cases on the built program, `s` with a traced rival, and undoing it from another interpretation.
- 300 sittings of 500 random keys, clicks and resizes, from 1x1 to 250x70. Their lists had repeated rows, odd names, a lone town, a distant city or the poles. None panicked or wrote the list. The published verdicts, exceptions and shares without evidence matched a separate calculation in Python, and the published figures matched the saved ones.
- Two desks on one study, a study behind a link or a broken link, one cut short, one in a missing folder, and the list given as the study.
- Command letters typed into a name, a drag released off the map, and opening and publishing up to 20,000 towns, which took at most 3 s.

The figures were read as text, and not looked at as pictures. A read-only study wasn't tried.
