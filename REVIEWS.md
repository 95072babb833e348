# Reviews

## 2027-01-07, at 16dff15
Two bugs were found, both where `--exclude` meets moves.

Below, `a/x.py 1100` is a listed file with a Cobertura entry in which lines 1 and 2 ran, and 3 and 4 didn't. The runs of a case share a baseline, and each lists just the files that it shows.

### What was tried
All of it was run through the built program.
- 1,500 random histories of nine steps, with edits, moves, deletions and changing exclusions. No run panicked, lowered a standard or changed an excluded one. Every slip had a file to blame, a repeated run gave the same verdict, blame and baseline, and rule 10 held. In five, all with exclusions, `--moved` would have passed a run but came too late afterwards, as in bug 2.
- Spellings of `--exclude`, the three formats together, a report given twice, encodings, deep nesting, cut and doubled reports, and control characters in a folder's name.
- Twelve runs at once, pipes and links as inputs, and baselines that were linked, cut short, or given a key twice.
- 30,000 files moved at once (1 s), 5,000 reports (under 1 s), 500 sources for 20,000 files (8 s), and a 575 MB report of 20 million lines (71 s).

### Bug 1. Regenerating an excluded folder can take new, untested code out of every total
| Run | Options | Files |
|-|-|-|
| 1 | | `a/x.py 1111`, `gen/g.py 111` |
| 2 | `--exclude gen` | the same |
| 3 | `--exclude gen` | `a/x.py 1111`, `a/new.py 000`, `gen/h.py 11111` |
| 4 | `--exclude gen` | the same, with `a/new.py 000000000` |

Runs 1 and 2 are how a project that already has a baseline starts to exclude. Nothing moves: `gen` is regenerated, and `a/new.py` is new.

**Right:** runs 3 and 4 exit with 1, since the top has fallen from 100% to 4/7 and then 4/13. README.md allows that a deleted file can be mistaken for a new one, but says that "folders that hold both paths, such as the top, still count it". Without `--exclude`, run 3 does fail.

**Seen:** both exit with 0, and show the top and `a` as "100.00% (4/4)", "held". Run 3 prints "Moved: gen/g.py to a/new.py", and both print "Still counted in gen: a/new.py", though it's counted nowhere. A shared name is enough too: with `gen/util.py 00` deleted, a new `a/util.py` of 50 untested lines passes, and still does at 500.

### Bug 2. After a missed move out of an excluded folder fails a run, `--moved` does nothing
| Run | Options | Files |
|-|-|-|
| 1 | | `a/x.py 1111`, `gen/g.py 00` |
| 2 | `--exclude gen` | the same |
| 3 | `--exclude gen` | `a/x.py 1111`, `a/h.py 000`, which is `gen/g.py` renamed and edited |
| 4 | `--exclude gen --moved gen/g.py=a/h.py` | the same |

**Right:** run 4 passes, as run 3 does if it's given that `--moved`. README.md says that "if a run fails where another pairing might have passed, it holds back the folders involved, so that you can run it again with `--moved`", and gives no exception. Rule 6 says that moving a file doesn't fail a run.

**Seen:** run 3 exits with 1 and "Updated the baseline", with no hint about `--moved`. Run 4 exits with 1 and says nothing of the stated move. What's left is to restore the old baseline, or lower two standards by `--accept`. NOTES.md's "Losing an excluded file makes no move doubtful" suggests that this was chosen, but nothing tells a user of the cost.

### For the owner to decide
Each of these was seen, and could hurt a user. README.md or NOTES.md names all but the last three.
1. **Generated code can still fail a run, hide a drop and raise a standard.** Start with `a/x.py 1111` and `a/util.py 00`, always excluding `gen`. Delete `a/util.py`, add an unrelated `gen/util.py` of 20 covered lines, and let `a/x.py` fall to `1100`. The run passes, and raises `a` from 66% to 91%, though its own code is at 50%. Regenerating that file with fewer lines covered then fails. So does regenerating a well-tested file that really moved into `gen`.
2. **An excluded namesake makes a real file's path ambiguous.** Adding `gen/pkg/util.go` makes `pkg/util.go` "Missing from every report", and fails the run. An untested `/ci/gen/index.js` keeps the top from rising if there's an `index.js` there. Both need `--root`.
3. **A file that really moves out of an excluded folder** counts nowhere for as long as it would lower a folder. If it's the only measured file, the run passes with an empty table. If it has only ever been excluded, it can fail the run, even with `--moved`.
4. **Renaming an excluded folder that has a standard** can fail a run that excludes only the new name.
5. **Without `--root`, another file's lines cover yours, with no warning.** `/usr/lib/x/util.py 11` takes `util.py 00` to 100%. So does an excluded `/ci/gen/util.py` that isn't listed, as when Git ignores it.
6. **Wrong and missed moves hide drops.** An untested `b/new.js` that has a deleted file's line numbers leaves `b` at 100%. `a/x.py 11` becoming `b/y.py 100` passes if another folder keeps the top up. A move onto a path that the baseline has can fail, even with `--moved`.
7. **A standard can be set too high,** by a report that's left off, or by a first run with an ambiguous path. The next complete run fails until `--accept`.
8. **A file list that's cut short does that too.** With `a/x.py 1111` and `z/y.py 0000` in the report, a list that lacks `z/y.py` passes, and raises the top from 50% to 100%. It does print "Unmatched" and "No longer listed".
9. **A dry run passes if it can't find the baseline,** even when that's a broken link, which stops a real run with exit code 2. Only the table's "new" shows it.
10. **An element with a namespace prefix is read,** though such an attribute isn't. `<o:line number="1" hits="1"/>` covers a line that the report's own `<line>` says never ran. I know of no tool that writes one.

## 2027-01-07, at fe09e39
Four more bugs were found, none of which needs `--exclude`. They're numbered on from those above, which are still open, and written in the same way. A file with no digits is listed, but no report names it, and a dot is a line that isn't measured.

### What was tried
All of it was run through the built program.
- 2,000 random histories of eight steps, with ambiguous paths, lost reports and empty files among the moves and edits. They broke rule 7 in 77 steps, all after a doubtful move (bug 3), and rule 8 in 16, all with a move waiting (bug 5). None panicked, lowered a standard, broke rule 10 or 12, or blamed unchanged counts.
- Renaming a folder while its files change, reports with elements in other places, `file:` URLs, odd names in the list, and misspelled and repeated options.
- Baselines that were read-only, edited by hand, given CRLF and a byte-order mark, or really another input. A full output, and piping the program into itself.
- A million listed files, a file of a million lines, 2,000 roots, 2,000 exclusions, a chain of 20,000 moves, and 50,000 deep files renamed at once. None took over 6 s.

### Bug 3. After a doubtful move, losing a report turns a failing run into a pass, and raises standards
| Run | Files |
|-|-|
| 1 | `a/x.py 1110`, `a/old.py 10` |
| 2 | `a/x.py 1110`, `a/new.py 000` |
| 3 | `a/x.py 1110`, `a/new.py` |

Run 2 rightly fails, at 3/7 against 4/6. Run 3 is the same commit, run again with `a/new.py` gone from the reports.

**Right:** run 3 exits with 1, at 3/7, and says "Missing from every report: a/new.py". Rule 7 says that a file which drops out of the reports never makes the project look better than it did with the lines last matched to it. If `a/old.py` is kept, run 3 does fail in that way.

**Seen:** run 3 exits with 0, says nothing of `a/new.py`, and raises the top and `a` to 75%. A file that grew does it too, and the file that's gained can be a document. After `a/x.py 1110`, `a/y.py 00`, `a/old.py 00`, delete `a/old.py`, add `README.md`, and grow `a/y.py` to ten untested lines. That fails at 3/14. With `a/y.py` out of the reports, it passes as "improved", at 3/6. README.md says that a doubtful move leaves those files unsaved, but neither it nor NOTES.md makes an exception to rule 7.

### Bug 4. Renaming a folder while adding a file to it hides a drop, or fails a good run
| Run | Files |
|-|-|
| 1 | `a/x.py 1111`, `z/y.py 0000` |
| 2 | `b/x.py 1111`, `b/n.py 000`, `z/y.py 1111` |

`a` is renamed to `b`, and the move is recognized rightly.

**Right:** run 2 exits with 1, as it does if the folder keeps its name, since it fell from 100% to 4/7. Rule 6 says that moving a file neither hides a drop nor fails a run, and README.md's limits don't have this case.

**Seen:** it exits with 0, settles the move, and gives `b` a standard of 57%. So the folder's 100% is gone without `--accept`. It goes wrong the other way too. After `a/x.py 1100`, the files `a/x.py 1000`, `a/n.py 111` pass as "improved", but `b/x.py 1000`, `b/n.py 111` fail, with `a` at 1/4, even with `--moved a/x.py=b/x.py`. NOTES.md's "A new folder has no standard of its own until its first run" may be meant to allow this, but then rule 6 says too much.

### Bug 5. An ambiguous path lets a waiting move settle, which lifts a standard and fails the next run
| Run | Options | Files |
|-|-|-|
| 1 | | `a/x.py 1111`, `a/f.py 00`, `b/y.py 1100`, `c/y.py 1` |
| 2 | | the same, with `a/f.py` moved to `b/f.py`, which waits |
| 3 | | the same, with `b/y.py 1111`, and the entry `y.py ....000` |
| 4 | `--root .=b` | the same |

The report's other paths start with `/ci/`, so the root only settles `y.py`.

**Right:** after run 3, `a`'s standard is still 4/6, and run 4 passes. That's what happens if run 3 is given the root. No file left the list in run 3, so rule 8 says that leaving the path unmatched lifts no standard higher than matching it would. Rule 6 says that a move doesn't fail a run.

**Seen:** run 3 settles the move, and raises `a` to 100%. Run 4 exits with 1, with `b` at 4/9, and `--explain` blames only the moved file. `b`'s own code rose from 2/4 to 4/7. It also fails if run 2 is skipped.

### Bug 6. A Cobertura report whose classes aren't in a `<package>` is accepted, and all its lines are dropped in silence
After `a/x.js 11`, list `a/n.js` too, and add this second report:

    <coverage><packages><class filename="a/n.js"><lines>
    <line number="1" hits="0"/><line number="2" hits="0"/><line number="3" hits="0"/>
    </lines></class></packages></coverage>

I recall some versions of Istanbul writing this when all the files are in one folder, but couldn't check that here.

**Right:** exit with 1, at 2/5, as it does with `<package><classes>` around the class, or reject the report and exit with 3. NOTES.md says that a report which isn't in a known format is rejected, and that a line is measured if any accepted report lists it.

**Seen:** it exits with 0, at "100.00% (2/2)", with no warning. Lines that such a report ran stay uncovered too, against SPEC.md. The same happens if just `<package>` or just `<classes>` is left out, and to a Clover `<package>` inside another.

### For the owner to decide
Each of these was seen. README.md and NOTES.md don't warn of them.

11. **A move that leaves a stub at the old path isn't a move.** If `a/f.py 0000` goes to a well-tested `b`, and `a/f.py 1` stays to forward to it, the run fails and raises `a`. `--moved` is refused, so only `--accept` helps.
12. **`--accept` says nothing of a lost report.** README.md advises it for a run that passes. If `a/f.py 00` is missing in that run, there's no "Missing" line, and `a` is "improved" from 66% to 100%.
13. **One file name that isn't UTF-8 stops every run,** even a document's from `git ls-files -z`, and the message doesn't say which.
14. **`--moved` can't name an old path that has `=` in it,** such as `a/y=1/f.py`. And `--root /ci/job=1` is read as a root for the folder `1`.
15. **Some `file:` URLs get past an absolute root.** With `--root /ci`, both `file:/usr/lib/a/x.py` and `file://srv/lib/a/x.py` cover `a/x.py`, with no warning. `%20` isn't decoded, though that does print "Unmatched".
16. **Warnings grow with the square of a monorepo.** 3,000 reports that each name a relative `src/index.js` printed 195 MB.
