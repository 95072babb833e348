# Coverage Ratchet

Unites XML coverage reports from different machines, and decides whether any folder of a project has slipped below its previous standard. It reads Cobertura, Clover and JaCoCo reports with Go's encoding/xml, in a sandbox. A Cobertura class is read with or without `<package>` or `<classes>` around it, and any other report that has a file's entry out of place is rejected.

## Running it
Build it with `stet build`, which needs Go and a C compiler, and writes tmp/main. Keep the folder main.foreign beside that.

    tmp/main --files example/files.txt --baseline tmp/baseline.json example/linux.xml example/windows.xml

```text
Ambiguous in example/windows.xml: util.py could mean cart/util.py or tax/util.py
Folder      Coverage  Standard  Result
.       66.66% (4/6)         -  new
cart    75.00% (3/4)         -  new
tax     50.00% (1/2)         -  new
PASS: no folder is below its standard. Started a new baseline.
```

Run it again without the Windows report, and it fails, since `cart` and the top folder have slipped. In your own project, commit the baseline, and pipe `git ls-files -z` into `--files -`.

| Option | What it does |
|-|-|
| `--files LIST` | Gives the project's files, as paths from its top, with a line or a zero byte for each. |
| `--baseline FILE` | Names the JSON file of standards, which the first run creates. |
| `--root PATH[=FOLDER]` | Says where a machine keeps the project, or one folder of it. It can be repeated. |
| `--exclude FOLDER` | Leaves out a folder, such as generated or vendored code, with all that's below it. It can be repeated. |
| `--moved OLD=NEW` | States a file's move that wasn't recognized. It can be repeated. |
| `--dry-run` | Gives the verdict, and saves nothing. |
| `--explain` | Says what each slipped folder needs, and which files and lines are to blame. |
| `--accept` | Makes this run the baseline. Nothing else lowers a standard. |

It exits with 0 for a pass or an accepted run, 1 for a slip, and 2 if it couldn't run. It exits with 3, and saves nothing, if a report was rejected or no listed line was measured outside the excluded folders.

In the table, "improved" means that the folder's standard rose, or would have without `--dry-run`. A folder that's above its standard shows "not raised" if an ambiguous path or a doubtful move holds it back, or the run is INCOMPLETE.

**Paths.** A report's path could mean any listed file that it ends with and, if it's relative, any that ends with it. If that makes two, add `--root`: a path under a root is matched exactly. `--root .` says that relative paths start at the top, and `--root .=build` that they start in `build`, so one that leads out of the project is left unmatched. Once one root is absolute, absolute paths outside all the roots are left unmatched, so give one for each machine. In report paths, sources and roots alike, `\\?\C:\w` means `C:\w`, and `\\?\UNC\server\share` means `\\server\share`.

While an ambiguous path has a line that its report didn't run, no standard rises in any folder toward which a file that it could mean counts, or in which it lies if nothing has measured it. That includes the top. A move that leaves or joins such a folder waits, if the folder has a standard.

**Excluding folders.** Give each as a path from the top of the project, with no wildcards, and keep its files in the list. `--exclude gen` takes in `gen/deep`, but not `general` or `a/gen`. It needn't hold any file. The top, a listed file, an absolute path and a path outside the project are refused with exit code 2.

The files there count toward no folder, not even the top, and get no row, warning or note. But a path that could mean two listed files is still reported as ambiguous, even if both are excluded. An excluded file holds no folder back for that.

No move is followed from or to an excluded folder, even with `--moved`. Moving in is a deletion, and moving out makes a new file, so either can fail a run. A file whose move was already waiting (below) counts nowhere if it lies in an excluded folder, and where it lies if only its old folder is excluded.

The option isn't remembered. An excluded folder keeps any standard and last good run that it has, until `--accept`, and is judged by them in a run that doesn't exclude it. Excluding well-tested code can make the folders above it slip, and `--explain` then shows its files as "gone".

**Moves.** A file that leaves the list is recognized in a new one by its name, or by having the same measured lines. It's "still counted in" its old folder until a run passes with it there, and no folder would slip with it in its new one. Moves into or out of the same folder wait for each other, and a run with `--moved` may leave other moves for a later one. To settle a move sooner, use `--accept` on a run that passes.

A folder is *renamed* when it has no listed file left, and the files that this run follows out of it, one at least, all keep their places under one folder with no standard. New files in or below that folder then count in the old one, as if they had moved with the rest, until that settles. They get a "Still counted in" line, and no "Moved" line. The nearest renamed folder applies, and none does where two took the same name.

The sources aren't read, so a move is a guess, and it can be wrong either way. Read the "Moved", "Still counted in" and "No longer listed" lines.

If a run fails where another pairing might have passed, it holds back the folders involved, so that you can run it again with `--moved`. Those are the folders where a file lies or counts that left the list, joined it or is named by a report for the first time, unless it's excluded, and all the folders above them. Every other folder is saved as usual, with its files, and every measured file's size is remembered, in case it goes missing. A run that passes is saved with its guesses, so use `--dry-run` to see them first.

**Explaining a slip.** With `--explain`, a run that fails prints this between the table and the verdict:

```text
. needs 4 more covered lines.
a needs 4 more covered lines.
  a/x.py: 2/6, was 6/6; not covered: 2-5, 8
```

Each slipped folder is compared with its *last good run*, the last saved run that left its coverage exactly at its standard, unless a doubtful move held it back. Every saved run keeps what that needs in the baseline. A file's *loss* is the standard's share of the lines that it has gained since then, less the covered lines that it has gained. So at 50%, a new file at 1/6 has lost 2, and so has a deleted one at 4/4. Files with a loss are listed, greatest first, unless the same line appears under a folder further down.

A moved file is compared with its former self, under the folder that it counts in, and shown by its latest path. "Gone" means deleted, excluded or counting elsewhere, and "new here" that it didn't count toward this folder. A range of lines ends only at a covered one. With a baseline from before `--explain`, a folder says "No earlier counts were saved" until it has had a good run. Older builds refuse a baseline that this one has written, so upgrade every machine that shares it.

## Limits
- **An ambiguous path's lines are left out** of the percentages and the verdict, and so out of a new folder's first standard, of what `--accept` saves, and of the size that's remembered for a file in case it goes missing. A standard that's set from those can be too high, and then needs `--accept` once the path is settled. So settle the path first, with `--root`.
- **A deleted file can be mistaken for an unrelated one** that has its name or its line numbers. If `a/old.js` is deleted as an untested `b/new.js` with the same lines is added, the new file counts in `a`, and `b` goes on passing at 100%. Folders that hold both paths, such as the top, still count it. To prevent this, let a run save the deletion before you add the file. A namesake that's added with it can be mistaken for it even if no report measures it, and then counts as missing until `--accept`.
- **A move can be missed,** if the evidence is tied, or the file changed both its name and its lines. It then counts as a deletion and a new file, or as just a deletion if it lost its report too. That can fail a run or hide a drop, so state it with `--moved`.
- **A renamed folder is a guess too.** It's missed if any listed file stays behind, even a document, if a file that's followed changes its name or its place, if none is followed, if the new name has a standard, or if two folders take it. New files then count where they lie, as do those that a later run adds while the move still waits. That can hide a drop or fail a run. It's also made when a folder's last files just move in with unrelated new code, which is then held to the old folder's standard. To avoid both, let a passing run save the move before you add files.
- **No file moves onto a path that the baseline has,** even with `--moved`. That counts as a deletion and an edit, which can fail a run. Let a run save the deletion of the file that's in the way before you move the other, or use `--accept`.
- **Files that move within an excluded folder** are deleted and new to a later run that doesn't exclude it, which can fail that run.
- **The baseline doesn't know which reports to expect.** If one is left off, and it alone measured some untested lines of a file that other reports also measure, the standard rises too far, until `--accept`. Name each report on the command line, with no wildcard, so that one that's missing is rejected and nothing is saved.
- **Absolute paths need no `--root`,** so a library's `/usr/lib/x/util.py` covers a `util.py` at the top of your project, with no warning. To prevent this, give a `--root` for each machine.
- **The baseline is larger while folders have different last good runs.** When they all share one, each file takes one more line, which added 22% for 100,000 files, and less in deep folders. An emptied folder keeps its last good run, so renaming the folder that held all those files tripled the baseline. An excluded folder keeps its own too, and excluding half of those files added 45%. To forget emptied and excluded folders, use `--accept` on a run that passes.

## What's proved
The proofs start from what the Go code returns for each report, and end at the exit code and the bytes that are handed over to be saved.

A file *counts in* its own folder, or in its old one while a move waits to settle. Which file moved where, and which folder was renamed, are guesses that are only tested, and every rule below takes them as given.

- **Lines.** Every report on the command line is read, and one is rejected only if reading or parsing it fails. A line is covered exactly when an accepted report ran it under a path that was matched to its file, and measured exactly when one listed it. So repeating or reordering reports changes no line.
- **Paths.** A path is matched exactly when it could mean one listed file and no other. Every other path is set aside for a warning. Printing that warning, and how a path is cleaned, joined to a source and placed under a root, are only tested.
- **Totals.** A folder's total is the sum of the files that count in it or below it. Each listed file that has measured lines counts once, with just those lines. No unlisted file adds to any total. A listed one with measured lines counts toward the top exactly when it lies outside the excluded folders, whatever has moved.
- **Missing files.** Every run that's saved remembers the size of each measured file that isn't excluded, even if it fails with a doubtful move. Without `--accept`, a file that's still listed keeps that size when no report gives it any lines. Its former lines count as not covered, unless it's excluded. Following one that has also moved is only tested.
- **The verdict.** A run that reaches a verdict exits with 3 exactly when a report was rejected or no listed line was measured outside the excluded folders. Otherwise it exits with 1 exactly when some folder is below its standard, with no rounding, and `--accept` wasn't given. That a dry run takes those standards from the baseline's file is only tested.
- **The baseline.** Without `--accept`, the bytes that are saved read back with every standard that the file held, and none lower. Each becomes the better of what it was and the run's coverage, unless ambiguity, an exclusion or a doubtful move keeps it as it was.
- **Ambiguity.** Without `--accept`, a folder's existing standard doesn't rise while an ambiguous path may hide untested lines of a file that counts toward it, or of an unmeasured one that lies in it or below it. Finding those files is only tested.
- **Exclusions.** Just the folders that `--exclude` names, and those below them, are excluded. Such a folder has no total, so it never slips. Its standard stays exactly as it was, and it gets none if it had none, except that `--accept` removes it. Reading each spelling of its name, keeping its last good run, and printing no note about its files, are only tested.
- **Doubtful moves.** A run holds folders back for a doubtful move only if it fails, and has both lost a file and gained one outside the excluded folders. It then leaves the folders involved as they were, with their standards and the files that count in them, apart from those files' sizes, and saves the others. It keeps new files apart, so that a move can still end at one, and forgets none that it lost. It isn't proved that a run holds back whenever `--moved` could have made it pass.
- **"improved".** A folder is called that only if its coverage is saved as its standard, or would have been without `--dry-run`. Laying out the table is only tested.
- **Saving.** A run that exits with 0 or 1 has saved its result, unless it's a dry run. A dry run, or one with a rejected report, writes no file, and no run saves anything but the baseline. That a run which measured nothing saves nothing is only tested. Locking and replacing that file are left to Stet's `io.update`.
- **Moves.** A move is always from a path that left the list to one that the baseline lacks, and neither is excluded. Without `--accept`, a run gets the verdict that it would with each moved file in its old folder, and each new file in its own or in one that the run has emptied. That settling moves makes no folder slip is checked in every run, which stops if it would. When a move settles is only tested.
- **Explanations.** The number of lines that a folder needs is the fewest that meet its standard. Given each file's counts now and in a run that was exactly at the standard, the files that are blamed are just those with a loss, greatest first. There's at least one if the counts now are below the standard, and none whose counts are unchanged. Remembering and finding those counts, breaking ties, leaving out repeated lines and printing are only tested.

## What's only tested
- Reading XML, including generated lines in each format, that no accepted report has a file's entry that goes unread (which is checked for every report), attributes with a prefix, damaged and truncated reports and other tools' documents, and reading the file list and the options.
- Everything that's printed, including percentages and the warnings about paths and missing files.
- Cleaning paths, roots and sources, including Windows long paths, against plain models on generated input.
- Whole runs, with their tables, exit codes and saved standards, against a plain model of a project in which nothing moves.
- On generated projects, that moving files changes no verdict if each has its own name and size. Nor does renaming a folder while such files are added, edited and deleted in it, if one is followed.
- On generated projects whose files share names and sizes, that stated moves change no verdict, even after a wrong guess or a lost report has failed a run, that files which are never measured change nothing, and that a file which counts in another folder is always named. Also that a second run changes nothing, that losing reports after any run changes no size or pairing and raises no standard, and that repeating or reordering reports changes no total.
- On generated projects whose list doesn't change, that an ambiguous path lifts no standard higher than matching it would. While files move, that it makes no folder with a standard slip in a later run that matches it.
- On generated projects, that `--moved` gives the same verdict and standards after a doubtful move has failed a run, even while earlier moves are waiting.
- On generated projects whose files are edited, moved, deleted and brought back, that explanations agree with a plain model that keeps each last good run whole. Also that each slipped folder has a file listed under it or below it, that a repeated run is explained in the same way, and that remembering rewrites the baseline only when a last good run changes.
- On generated projects, that excluding files gives the totals, standards and notes that deleting them silently would while nothing moves, that regenerating them changes no total, standard or note, and that moving files changes no verdict if none enters or leaves the excluded folders and each has its own name and size. The tests of `--moved` after a doubtful move, and of explanations, are also run with folders excluded.
- That a project which never uses `--exclude` gets the answers that it would with no such option. By hand, when it was added, 1,200 random runs gave the same output and the same baseline, byte for byte, as the build before it.
- That `--explain` changes no other output, no exit code and nothing that's saved, that older baselines open, and that a shared last good run adds at most half to the baseline.
- That the baseline survives a kill, a power loss, a failing disk and two runs at once, and that a damaged one stops the run.
- Runs on a million lines, with moves, exclusions, a renamed folder and a lost report. By hand, a 146 MB report of 100,000 files took 12 seconds and about 500 MB in the larger of its two processes. With `--explain` and every one of 100,000 files to blame, a run took 11 seconds and 520 MB.

Counts from the Go code and from the baseline are checked against their types at run time.
