# Notes

## Rules that must always hold
1. A line is covered exactly when some accepted report ran it. Supplying a report twice, or the reports in another order, changes no percentage.
2. No accepted report has a file's entry that goes unread.
3. A path that could mean two files is reported and left unmatched.
4. The baseline never drops unless I ask for that, even in a crash or when two runs overlap.
5. A run fails if any folder that it doesn't exclude is below its standard, by however little, and the standard rises wherever coverage is known to have improved. A folder that's shown as "improved" has that coverage as its standard afterwards, unless it's a dry run.
6. Moving a file doesn't fail a run, and doesn't hide a drop, unless either end of the move is excluded.
7. A file that drops out of the reports never makes the project look better than it did with the lines that were last matched to that file, even after a failing run.
8. In a run where no file has left the list, leaving an ambiguous path unmatched never lifts an existing standard higher than matching it in that run would have, with the same moves settled. Nor does it settle a move that makes a folder slip once the path is matched.
9. After a failing run with a doubtful move, running again with `--moved` added, and none withdrawn, gives the verdict and the standards that it would have given the first time.
10. An excluded folder never slips, and no run that excludes it sets or raises its standard. A listed file with measured lines counts toward the top exactly when it lies outside the excluded folders.
11. Every slipped folder with a last good run has a file to blame, listed under it or below it, and repeating the run blames the same files, with the same counts. No file is blamed for counts that haven't changed since that good run. A file that's been excluded since then is gone.
12. `--explain` changes no exit code, and nothing that's saved.
13. When all folders share their last good run, remembering it makes a large project's baseline half as big again at most, however deep its folders are. That's measured against a baseline with all of that run's files, since those deleted since have to be remembered.

## Other rules
- A folder's percentage covers all the files below it, and is printed rounded down. A folder with no measured lines isn't shown.
- A line is measured if any accepted report lists it, and ran if any gives it a count above 0. How often it ran, and its branches, don't matter.
- Test code counts if it's listed and a report measures it, even in Clover's `<testproject>`.
- Deleting well-tested code is a slip if it takes a folder below its standard.
- Line 0, Cobertura's method lines and Clover's method headings are ignored.
- A report is rejected whole if it can't be read, isn't exactly one document in a known format, or has a line number or a count that's missing, negative, fractional or too large (32 and 64 bits). A report with no files is accepted, but not a `<report>` that has another tool's elements in place of JaCoCo's packages.
- A file's entry is a `<class>` with a `filename`, a `<file>` or a `<sourcefile>`, in a report of any format. So a report that mixes formats is rejected, and so is a Cobertura class in a package inside another, or outside `<packages>`.
- A run with a rejected report raises nothing, since that report may have measured untested lines.
- The baseline doesn't know which reports to expect. Leaving one off looks like deleting the lines that it alone measured, in a file that other reports also measure.
- If an XML element repeats an attribute, the last one counts. One with a namespace prefix is ignored, in every format.
- Reports may be in UTF-8, UTF-16 with a byte-order mark, ASCII or Latin-1.
- Backslashes are slashes, and case matters except in a drive letter. A relative Cobertura path is tried in each of the report's sources.
- The longest match isn't preferred: with `util.go` and `pkg/util.go` both listed, `/ci/pkg/util.go` is ambiguous until `--root` settles it.
- Absolute paths need no `--root`.
- An ambiguous or unknown path doesn't fail a run by itself.
- A report ran a line of an ambiguous path if any of its entries for that path did, in any spelling. What other reports ran doesn't matter. A file that the path could mean, and that no report has named, holds back the folders that it lies in, unless it's followed as a move.
- An ambiguous path names no file, so it's no evidence of a move. A failing run that deleted a file may therefore raise a folder that matching the path would have held back for a doubtful move. Nor does it add to a file's remembered size, so a standard can rise too far if that file later goes missing.
- A file list is refused if it has a path that's absolute, outside the project or quoted by Git.
- A listed file that no report has ever measured counts for nothing. One that was measured before, and is missing from every report now, counts its former lines as not covered until `--accept`. A file that the reports name but give no lines is missing too, even if it really was emptied.
- The baseline also lists the files that no report names, so adding or removing one rewrites it. While such a file stays unmeasured, only `--moved` makes it the end of a move.
- A new folder has no standard of its own until its first run, but counts toward the folders above it.
- A new file below a renamed folder counts in the matching subfolder of the old one, if the baseline had a file there, and otherwise in the nearest above that. A file that's measured for the first time is new. An excluded or unmeasured file that stays behind keeps a folder from being renamed.
- A move lowers no folder's standard. The file counts in its old folder until every folder can meet its standard with the file in its new one, or until `--accept`.
- A matching name, or matching line numbers, is enough to call something a move, so a look-alike can pass for one.
- No file moves onto a path that the baseline has, even with `--moved`. That's a deletion and an edit.
- Moves that leave or join the same folder settle together, if that folder has a standard. Other moves don't wait for them, though `--moved` may leave others waiting (next rule). A failing run settles none.
- A move also waits if an ambiguous path would hold back the folder that it joins once the file was there. A folder with no standard keeps no move waiting.
- While an ambiguous path keeps a move waiting, the move's other folder goes on rising, with the file counted where it was. Its standard may end up higher than if the move had settled.
- A run that makes a stated move settles no move that would lower or empty a folder that isn't involved (README.md), or that would take a file into or out of one that an ambiguous path holds back. So it ends with the same standards whether or not it failed first without that `--moved`. Withdrawing one that the failing run was given may change the result.
- A run that fails still raises other folders. It has a doubtful move if it both lost a file and gained one, measured or not, that it couldn't pair, or guessed a move where another pairing would change a folder that slipped. It then saves only the size of a file that counts in an involved folder, and gives an involved folder no first standard. With a baseline that doesn't list the unmeasured files, they all count as having joined.
- A new file that only runs with a doubtful move have measured can go missing like any other, and can still be the end of a move. If it moves on, it's a new file, but one that no report measures takes its size by its name.
- A folder that's emptied keeps its standard, in case it comes back, until `--accept`.
- Evidence for a move that's tied between files pairs none of them, though other evidence still may.
- `--moved` is refused if OLD is still listed or NEW isn't. It does nothing if the baseline lacks OLD, so a command can be run again.
- A baseline that's damaged, empty or from a newer version stops the run, even with `--accept`, and is left alone. It's rewritten only if a standard, a file's record or size, or what it remembers of a last good run changes.
- A folder's last good run is the last saved run that left its coverage exactly at its standard, unless a doubtful move held it back. A run that finds the baseline unchanged counts as saved. An emptied folder keeps its last good run, as it does its standard.
- `--explain` blames a file if the standard's share of the lines that it has gained since then is more than the covered lines that it has gained. Only a run that exits with 1 is explained.
- A file with no measured lines doesn't count toward a folder, so it's "gone" if it has none now, and "new here" if it had none then. One that's new here and missing from every report says both.
- A deleted file that comes back at its path is the same file. One that's followed as a move onto that path is not, so the path can be listed twice, once as gone. If several files were deleted at one path, it's the last that comes back.
- Remembered counts that don't add up to their folder's standard, as after an edit by hand or a merge, are treated as not saved.
- The number of lines that a folder needs is written with commas, as the verdict's number of folders is.
- `--exclude` takes a folder from the top of the project, in any spelling, with all that's below it. `*` is an ordinary character. The top, a listed file, an absolute path and a path outside the project are refused.
- An excluded file counts toward no folder and gets no note, and a run that measures only such files is INCOMPLETE. It's still matched to report paths, so it can make one ambiguous, even one that could mean only excluded files, but it holds no folder back for that.
- `--exclude` isn't remembered. An excluded folder keeps its standard, its last good run and its files' sizes until `--accept`, and is judged by them in a run that doesn't exclude it. The folders above it can slip, and its files are then "gone".
- An excluded file that the baseline has no lines for is listed there as if no report named it. So adding or removing one rewrites the baseline.
- A waiting file that lies in an excluded folder goes on waiting in a later run that doesn't exclude it. If only its old folder is excluded, a run that passes settles its move.
- Gaining or losing an excluded file makes no move doubtful, and doesn't involve a folder in one.
