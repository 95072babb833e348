# Reviews

## 2027-01-07, at 16dff15
Two bugs were found, both where `--exclude` meets moves.

Below, `a/x.py 1100` is a listed file with a Cobertura entry in which lines 1 and 2 ran, and 3 and 4 didn't. The runs of a case share a baseline, and each lists just the files that it shows.

### What was tried
All of it was run through the built program.
- 1,500 random histories of nine steps, with edits, moves, deletions and changing exclusions. No run panicked, lowered a standard or changed an excluded one. Every slip had a file to blame, a repeated run gave the same verdict, blame and baseline, and rule 10 held. In five, all with exclusions, `--moved` would have passed a run but came too late afterwards, as in bug 2.
- Spellings of `--exclude`, the three formats together, a report given twice, encodings, deep nesting, cut and doubled reports, and control characters in a folder's name.
- Twelve runs at once, pipes and links as inputs, and baselines that were linked, cut short, or given a key twice.
- 30,000 files moved at once (1 s), 5,000 reports (under 1 s), 500 sources for 20,000 files (8 s), and a 575 MB report of 20 million lines (71 s).

### Bug 1. Regenerating an excluded folder can take new, untested code out of every total
| Run | Options | Files |
|-|-|-|
| 1 | | `a/x.py 1111`, `gen/g.py 111` |
| 2 | `--exclude gen` | the same |
| 3 | `--exclude gen` | `a/x.py 1111`, `a/new.py 000`, `gen/h.py 11111` |
| 4 | `--exclude gen` | the same, with `a/new.py 000000000` |

Runs 1 and 2 are how a project that already has a baseline starts to exclude. Nothing moves: `gen` is regenerated, and `a/new.py` is new.

**Right:** runs 3 and 4 exit with 1, since the top has fallen from 100% to 4/7 and then 4/13. README.md allows that a deleted file can be mistaken for a new one, but says that "folders that hold both paths, such as the top, still count it". Without `--exclude`, run 3 does fail.

**Seen:** both exit with 0, and show the top and `a` as "100.00% (4/4)", "held". Run 3 prints "Moved: gen/g.py to a/new.py", and both print "Still counted in gen: a/new.py", though it's counted nowhere. A shared name is enough too: with `gen/util.py 00` deleted, a new `a/util.py` of 50 untested lines passes, and still does at 500.

### Bug 2. After a missed move out of an excluded folder fails a run, `--moved` does nothing
| Run | Options | Files |
|-|-|-|
| 1 | | `a/x.py 1111`, `gen/g.py 00` |
| 2 | `--exclude gen` | the same |
| 3 | `--exclude gen` | `a/x.py 1111`, `a/h.py 000`, which is `gen/g.py` renamed and edited |
| 4 | `--exclude gen --moved gen/g.py=a/h.py` | the same |

**Right:** run 4 passes, as run 3 does if it's given that `--moved`. README.md says that "if a run fails where another pairing might have passed, it holds back the folders involved, so that you can run it again with `--moved`", and gives no exception. Rule 6 says that moving a file doesn't fail a run.

**Seen:** run 3 exits with 1 and "Updated the baseline", with no hint about `--moved`. Run 4 exits with 1 and says nothing of the stated move. What's left is to restore the old baseline, or lower two standards by `--accept`. NOTES.md's "Losing an excluded file makes no move doubtful" suggests that this was chosen, but nothing tells a user of the cost.

### For the owner to decide
Each of these was seen, and could hurt a user. README.md or NOTES.md names all but the last three.
1. **Generated code can still fail a run, hide a drop and raise a standard.** Start with `a/x.py 1111` and `a/util.py 00`, always excluding `gen`. Delete `a/util.py`, add an unrelated `gen/util.py` of 20 covered lines, and let `a/x.py` fall to `1100`. The run passes, and raises `a` from 66% to 91%, though its own code is at 50%. Regenerating that file with fewer lines covered then fails. So does regenerating a well-tested file that really moved into `gen`.
2. **An excluded namesake makes a real file's path ambiguous.** Adding `gen/pkg/util.go` makes `pkg/util.go` "Missing from every report", and fails the run. An untested `/ci/gen/index.js` keeps the top from rising if there's an `index.js` there. Both need `--root`.
3. **A file that really moves out of an excluded folder** counts nowhere for as long as it would lower a folder. If it's the only measured file, the run passes with an empty table. If it has only ever been excluded, it can fail the run, even with `--moved`.
4. **Renaming an excluded folder that has a standard** can fail a run that excludes only the new name.
5. **Without `--root`, another file's lines cover yours, with no warning.** `/usr/lib/x/util.py 11` takes `util.py 00` to 100%. So does an excluded `/ci/gen/util.py` that isn't listed, as when Git ignores it.
6. **Wrong and missed moves hide drops.** An untested `b/new.js` that has a deleted file's line numbers leaves `b` at 100%. `a/x.py 11` becoming `b/y.py 100` passes if another folder keeps the top up. A move onto a path that the baseline has can fail, even with `--moved`.
7. **A standard can be set too high,** by a report that's left off, or by a first run with an ambiguous path. The next complete run fails until `--accept`.
8. **A file list that's cut short does that too.** With `a/x.py 1111` and `z/y.py 0000` in the report, a list that lacks `z/y.py` passes, and raises the top from 50% to 100%. It does print "Unmatched" and "No longer listed".
9. **A dry run passes if it can't find the baseline,** even when that's a broken link, which stops a real run with exit code 2. Only the table's "new" shows it.
10. **An element with a namespace prefix is read,** though such an attribute isn't. `<o:line number="1" hits="1"/>` covers a line that the report's own `<line>` says never ran. I know of no tool that writes one.
