# Coverage Ratchet

Coverage Ratchet is a command that fails your build when any folder of your project is less well tested than it used to be. It reads the Cobertura, Clover or JaCoCo reports that your build machines write, and unites them. A line is *measured* if any report lists it, and *covered* if any report ran it.

A folder's *coverage* is the share of covered lines among the measured lines in it and below it. Its *standard* is the best coverage that it has had, and a folder that's below its standard has *slipped*. The standards are kept in the *baseline*, a JSON file. They rise as coverage improves, and never fall unless you ask.

## A first run
Build the command with `stet build`, which needs Go and a C compiler. That writes tmp/main, and a folder main.foreign that has to stay beside it. Then give it a list of the project's files, a place for the baseline, and the reports:

    tmp/main --files example/files.txt --baseline tmp/baseline.json example/linux.xml example/windows.xml

```text
Ambiguous in example/windows.xml: util.py could mean cart/util.py or tax/util.py
Folder      Coverage  Standard  Result
.       66.66% (4/6)         -  new
cart    75.00% (3/4)         -  new
tax     50.00% (1/2)         -  new
PASS: no folder is below its standard. Started a new baseline.
```

Each folder now has a standard, including `.`, the *top* of the project. The first line warns of an *ambiguous* path, one that could mean two listed files. Its lines are left out.

## A run in CI
Gather every machine's report in one job, and run this at the top of your project, with your own paths:

    git ls-files -z | /path/to/main --files - --baseline coverage.json linux.xml windows.xml

Commit the baseline whenever a run updates it, or the gain won't be kept. An older build of the command may refuse a newer one's baseline, so upgrade every machine together.

| Exit code | What it means |
|-|-|
| 0 | No folder slipped, or you accepted the slip with `--accept`. |
| 1 | A folder slipped. Other folders' standards may still have risen. |
| 2 | The command couldn't run, as with a wrong option or a damaged baseline. |
| 3 | A report was *rejected* as unreadable or malformed, or no line that counts was measured. Nothing was saved. |

## When a run fails
Run it again with `--explain`. Here the example has lost its Windows report:

    tmp/main --files example/files.txt --baseline tmp/baseline.json --explain example/linux.xml

```text
Folder      Coverage      Standard  Result
.       50.00% (3/6)  66.66% (4/6)  SLIPPED
cart    50.00% (2/4)  75.00% (3/4)  SLIPPED
tax     50.00% (1/2)  50.00% (1/2)  held
. needs 1 more covered line.
cart needs 1 more covered line.
  cart/sum.py: 2/4, was 3/4; not covered: 4-5
FAIL: 2 folders slipped. The baseline is unchanged.
```

Each slipped folder is compared with its *last good run*, the last saved run that left it exactly at its standard. The files to blame come worst first. Then choose what to do:

- If code has lost its tests, cover the lines that are named.
- If a file is "Missing from every report", bring its report back. Until then, its former lines count as not covered.
- If a file is "No longer listed" but has really moved, run again with `--moved OLD=NEW`.
- If you meant the drop, as when you delete well-tested code, run with `--accept` and commit the baseline.

## Options
| Option | What it does |
|-|-|
| `--files LIST` | Gives the project's files, as paths from its top, with a line or a zero byte for each. |
| `--baseline FILE` | Names the baseline, which the first run creates. |
| `--root PATH[=FOLDER]` | Says where a machine keeps the project, or one folder of it. |
| `--exclude FOLDER` | Leaves out a folder, such as generated code, with all that's below it. |
| `--moved OLD=NEW` | States a file's move that wasn't recognized. |
| `--dry-run` | Gives the verdict, and saves nothing. |
| `--explain` | Says what each slipped folder needs, and which files and lines are to blame. |
| `--accept` | Makes this run the baseline. Nothing else lowers a standard. |

You can repeat `--root`, `--exclude` and `--moved`.

**Paths.** A report's path could mean any listed file that it ends with and, if it's relative, any that ends with it. To resolve an ambiguous one, add `--root`, since a path under a root is matched exactly. `--root .=cart` says that relative paths start in `cart`. Once one root is absolute, absolute paths outside all the roots are left unmatched, so give one for each machine.

While an ambiguous path has an untested line, the folders that it might count toward are *held back*: their standards don't rise. The table then says "not raised" in place of "improved".

**Excluded folders.** Give each as a path from the top, with no wildcards, in every run, and keep its files in the list. They count toward no folder, not even the top. Moving a file in is a deletion, and moving one out makes a new file. Either can fail a run, and so can excluding well-tested code.

**Moves.** A file that leaves the list is recognized in a new one by its name, or by having the same measured lines. The move *waits*, with the file "Still counted in" its old folder, until a run passes and no folder would slip with the file in its new one. It then *settles*. When a whole folder is renamed, files that are added to it at the same time wait with the rest. To settle a move sooner, use `--accept` on a run that passes.

The sources aren't read, so a move is a guess. A run has a *doubtful move* if it fails, and pairing its old and new files in another way might have passed it. It then suggests `--moved`, and holds back the folders that gained or lost files, and those above them, so that you can still state the move. A run that passes saves its guesses, so use `--dry-run` to see them first.

## Limits
**A standard can be set too high,** and then needs `--accept`.
- A first standard, `--accept` and a file's remembered size all leave out an ambiguous path's lines. Resolve the path first.
- The baseline doesn't know which reports to expect, so leaving one off can drop untested lines unseen. Name each report, with no wildcard, so that a missing one is rejected.
- A file list that's cut short looks like deleted files. The run does print "Unmatched" and "No longer listed".
- `--accept` forgets a file that's missing from every report, and doesn't say so.

**A move can be guessed wrongly,** which can fail a run or hide a drop.
- A deleted file can be mistaken for an unrelated new one that has its name or its line numbers, even an unmeasured namesake. The new file then counts in the wrong folder. Let a run save the deletion first.
- A move is missed if the evidence is tied, or the file changed both its name and its lines. State it with `--moved`.
- A renamed folder is missed if any listed file stays behind, if its files are renamed or rearranged, or if the new name has a standard or is taken by two folders. One is wrongly seen if a folder's last files move in with unrelated new code. Let a passing run save the move before you add files.
- No file moves onto a path that the baseline has, or leaves a stub at its old path, even with `--moved`. That counts as an edit. Save the deletion of the file that's in the way first, or use `--accept`.
- Files that move within an excluded folder are deleted and new to a later run that doesn't exclude it.

**Some input is misread.**
- Without `--root`, a library's `/usr/lib/x/util.py` covers a `util.py` at your top, with no warning. URLs such as `file:/usr/lib/util.py` and `file://host/util.py` do so even with one, and `%20` isn't decoded.
- A `<line>` that's out of place is ignored, though a file's whole entry that's out of place rejects the report.
- An element with a namespace prefix is read, so `<o:line>` can cover a line.
- One listed name that isn't UTF-8 stops the run, and the message doesn't say which.
- `--moved` can't name an old path that has `=` in it. Write a root that has one as `--root /ci/job=1=.`, with its folder.
- A dry run that can't find the baseline passes, even if that's a broken link. Only the table's "new" shows it.

**Some things grow large.**
- Each ambiguous path's warning names every file that it could mean, so the output grows with the square of a monorepo whose packages each report a relative `src/index.js`.
- The baseline grows while folders have different last good runs, and can triple when a large folder is renamed. To forget emptied and excluded folders, use `--accept` on a run that passes.

## What's proved
The compiler proves these rules for every input. The proofs start from what the Go code returns for each report, and end at the exit code and the bytes to be saved. They take the guesses about moves and renamed folders as given.

- **Lines.** Every report is read, and one is rejected only if reading or parsing it fails. A line is covered exactly when an accepted report ran it under a path that was matched to its file, and measured exactly when one listed it. So repeating or reordering reports changes no line.
- **Paths.** A path is matched exactly when it could mean one listed file and no other. Every other path is set aside for a warning.
- **Totals.** A folder's total is the sum of the listed files that count in it or below it, each once. A file with measured lines counts toward the top exactly when it lies outside the excluded folders.
- **Missing files.** Every saved run remembers the size of each measured file that isn't excluded. Without `--accept`, one that stays at its path and loses its report keeps that size, with no line covered.
- **The verdict.** A run that reaches a verdict exits with 3 exactly when a report was rejected or no listed line was measured outside the excluded folders. Otherwise it exits with 1 exactly when some folder is below its standard, with no rounding, and `--accept` wasn't given.
- **The baseline.** Without `--accept`, the saved bytes read back with every standard that the file held, and none lower. Each becomes the better of what it was and the run's coverage, except that a held-back folder's stays as it was. A folder is called "improved" only if its coverage is saved as its standard, or would be without `--dry-run`.
- **Saving.** A run that exits with 0 or 1 has saved its result, unless it's a dry run. A dry run, or one with a rejected report, writes no file, and no run saves anything but the baseline.
- **Exclusions.** Just the folders that `--exclude` names, and those below them, are excluded. They never slip or gain a standard, and keep any that they have until `--accept`.
- **Moves.** A move is always from a path that left the list to one that the baseline lacks, and neither is excluded. Without `--accept`, a run gets the verdict that it would with each moved file in its old folder, and each new file in its own or in one that the run has emptied. That settling makes no folder slip is checked in every run, which stops if it would.
- **Doubtful moves.** A run has one only if it fails, and has both lost and gained a file that isn't excluded. It forgets no file that it lost, and where it holds a folder back, its files' records change only in size. It isn't proved that a run has one whenever `--moved` could have helped.
- **Explanations.** The number of lines that a folder needs is the fewest that meet its standard. Given each file's counts now and in the last good run, just those that pulled the folder down are blamed, worst first. A slip always has one, and it's never a file whose counts are unchanged.

## What's only tested
- Tests cover reading the XML, the file list and the options, and how paths are cleaned and placed under a root. That no file's entry goes unread is also checked for every report.
- They cover the guesses: which file moved where, which folder was renamed, and when a move settles. On generated projects, stated moves change no verdict, and `--moved` works as well after a doubtful move as before it.
- They cover finding the ambiguous paths that have an untested line, following a file that moves and loses its report, and remembering last good runs, including an excluded folder's.
- They cover all that's printed, and compare whole runs and explanations with plain models.
- They show that a dry run reads the baseline's file, that a run which measured nothing saves nothing, and that `--explain` changes nothing else.
- They show that the baseline survives a kill, a power loss, a failing disk and two runs at once, that older ones open, and that a damaged one stops the run.
- A script runs the built command on 20,000 files and a million lines.

To run all the checks, use `stet prove --thorough` and `stet test --thorough --scripts`. NOTES.md has the finer rules. In the code, start at `Run.against` in src/ratchet.stet. The command's tests are in src/end_to_end, by subject.
