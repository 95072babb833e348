# Notes

## Rules that must always hold
1. A line is covered exactly when some accepted report ran it. Supplying a report twice, or the reports in another order, changes no percentage.
2. No accepted report has a file's entry that goes unread.
3. A path that could mean two files is reported and left unmatched.
4. The baseline never drops unless I ask for that, even in a crash or when two runs overlap.
5. A run fails if any folder that it doesn't exclude is below its standard, by however little, and the standard rises wherever coverage is known to have improved. A folder that's shown as "improved" has that coverage as its standard afterwards, unless it's a dry run.
6. Moving a file doesn't fail a run, and doesn't hide a drop, unless either end of the move is excluded.
7. A file that drops out of the reports never makes the project look better than it did with the lines that were last matched to that file, even after a failing run.
8. In a run where no file has left the list, leaving an ambiguous path unmatched never lifts an existing standard higher than matching it in that run would have, with the same moves settled. Nor does it settle a move that makes a folder slip once the path is matched.
9. After a failing run with a doubtful move, running again with `--moved` added, and none withdrawn, gives the verdict and the standards that it would have given the first time.
10. An excluded folder never slips, and no run that excludes it sets or raises its standard. A listed file with measured lines counts toward the top exactly when it lies outside the excluded folders.
11. Every slipped folder with a last good run has a file to blame, listed under it or below it, and repeating the run blames the same files, with the same counts. No file is blamed for counts that haven't changed since that good run. A file that's been excluded since then is gone.
12. `--explain` changes no exit code, and nothing that's saved.
13. When all folders share their last good run, remembering it makes a large project's baseline half as big again at most, however deep its folders are. That's measured against a baseline with all of that run's files, since those deleted since have to be remembered.

## Other rules
README.md explains the terms.

### Reports
- A line ran if a report gives it a count above 0. How often it ran, and its branches, don't matter. Line 0, Cobertura's method lines and Clover's method headings are ignored.
- Test code counts if it's listed and a report measures it, even in Clover's `<testproject>`.
- A report is rejected whole if it can't be read, isn't exactly one document in a known format, or has a line number or a count that's missing, negative, fractional or too large (32 and 64 bits). A report with no files is accepted, but not a `<report>` that has another tool's elements in place of JaCoCo's packages.
- A file's entry is a `<class>` with a `filename`, a `<file>` or a `<sourcefile>`, in a report of any format, so a report that mixes formats is rejected. A Cobertura class is read with or without `<package>` or `<classes>` around it, but is out of place in a package inside another, or outside `<packages>`.
- If an XML element repeats an attribute, the last one counts. An attribute with a namespace prefix is ignored.
- Reports may be in UTF-8, UTF-16 with a byte-order mark, ASCII or Latin-1.

### Paths
- A file list is refused if it has a path that's absolute, outside the project or quoted by Git.
- Backslashes are slashes, and case matters except in a drive letter. In report paths, sources and roots alike, `\\?\C:\w` means `C:\w`, and `\\?\UNC\server\share` means `\\server\share`.
- A relative Cobertura path is tried in each of the report's sources. Under a relative root, a path that leads out of the project is left unmatched.
- The longest match isn't preferred: with `util.go` and `pkg/util.go` both listed, `/ci/pkg/util.go` is ambiguous.
- An ambiguous or unknown path doesn't fail a run by itself.
- A line of an ambiguous path is untested if none of its own report's entries for that path ran it, in any spelling. The path then holds back each folder that a file it could mean counts toward, or lies in or below if nothing has measured that file and it isn't followed as a move.
- An ambiguous path names no file, so it's no evidence of a move. A failing run that deleted a file may therefore raise a folder that matching the path would have held back for a doubtful move.

### Standards and the baseline
- A percentage is printed rounded down, and a number of lines or folders in a sentence has commas. A folder with no measured lines isn't shown.
- A run that exits with 3 shows a folder that's above its standard as "not raised".
- A new folder counts toward the folders above it from its first run. One that's emptied keeps its standard and its last good run, in case it comes back, until `--accept`.
- A listed file that no report has ever measured counts for nothing. One that was measured is missing if the reports now name it but give it no lines, even if it really was emptied.
- A baseline that's damaged, empty or from a newer version is left alone, even with `--accept`.
- The baseline is rewritten only if a standard, a file's record or size, or what it remembers of a last good run changes. It also lists the files that no report names, and the excluded ones that it has no lines for, so adding or removing one of those rewrites it.

### Moves
- Evidence that's tied between files pairs none of them, though other evidence still may. A move that's missed is a deletion and a new file, or just a deletion if the file lost its report too.
- A file that was already listed, and is still unmeasured, is the end of a move only by `--moved`. An unmeasured file that a move ends at counts as missing, with the old file's lines.
- `--moved` is refused if OLD is still listed or NEW isn't. It does nothing if the baseline lacks OLD, so a command can be run again.
- A folder is renamed when it has no listed file left, not even an excluded or unmeasured one, and the files that this run follows out of it, one at least, all keep their places under one folder with no standard.
- A file that's new or first measured below a renamed folder, in the run that renames it, counts in the matching subfolder of the old one if the baseline had a file there, and otherwise in the nearest above that. The nearest renamed folder applies. The file gets no "Moved" line.
- Moves that leave or join the same folder settle together, if that folder has a standard. A folder with no standard keeps no move waiting.
- A move waits while an ambiguous path holds back a folder that it leaves or joins, or would once the file was there. The move's other folder goes on rising, with the file counted where it was, so its standard may end up higher than if the move had settled.
- To keep rule 9, a run that makes a stated move settles no move that would lower or empty a folder that isn't involved (below). Withdrawing a `--moved` that the failing run was given may change the result.

### Doubtful moves
- A failing run has one if it both lost a file and gained one, measured or not, that it couldn't pair, or guessed a move where another pairing would change a folder that slipped. With a baseline that doesn't list the unmeasured files, they all count as having joined.
- A folder is *involved* if a file lies or counts in it or below it that left the list, joined it or is named by a report for the first time. Just those folders are held back. They get no first standard and no good run, and only the sizes of their files are saved.
- A new file that only such runs have measured can go missing like any other, and can still be the end of a move. If it moves on, it's a new file, but one that no report measures takes its size by its name.

### Explanations
- Only a run that exits with 1 is explained. A run that finds the baseline unchanged counts as saved, so it can be a last good run.
- A file's *loss* is the standard's share of the lines that it has gained since the last good run, less the covered lines that it has gained. So at 50%, a new file at 1/6 has lost 2, and so has a deleted one at 4/4. Files with a loss are listed, greatest first, unless the same line appears under a folder further down. A range of lines ends only at a covered one.
- A moved file is compared with its former self, under the folder that it counts in, and shown by its latest path.
- A file is "gone" if it's deleted, excluded, counts elsewhere or has no measured lines, and "new here" if it added no lines to the folder then. One that's new here and missing from every report says both.
- A deleted file that comes back at its path is the same file. One that's followed as a move onto that path is not, so the path can be listed twice, once as gone. If several files were deleted at one path, it's the last that comes back.
- Until its next good run, a folder says "No earlier counts were saved" if the baseline has none, or they don't add up to its standard, as after an edit by hand or a merge.

### Exclusions
- `--exclude` takes a folder in any spelling, and it needn't hold a file. `--exclude gen` takes in `gen/deep`, but not `general` or `a/gen`, and `*` is an ordinary character. The top, a listed file, an absolute path and a path outside the project are refused.
- An excluded file gets no row, warning or note, and gaining or losing one makes no move doubtful and involves no folder. It's still matched to report paths, so it can make one ambiguous, even one that could mean only excluded files, but it holds no folder back for that.
- An excluded folder keeps its last good run and its files' sizes until `--accept`. A run that doesn't exclude it judges it by those, and by the standard that it kept.
- `--moved` does nothing from or to an excluded folder.
- A waiting file that lies in an excluded folder goes on waiting in a later run that doesn't exclude it. If only its old folder is excluded, it counts where it lies, and a run that passes settles its move.
