// These tests generate a project's history, in which files are edited, moved and deleted.
import ./reports { Entry, Line, LineNumber, Report }

table Folder | prefix: Str {
  top        | ""
  a          | "a/"
  inner      | "a/b/"
  c          | "c/"
}

// Each file has its own name and number of lines, so its moves can always be recognized.
table Name | size: Int {
  x        | 1
  y        | 2
  z        | 3
  w        | 5
}

type Covered = Int where 0 <= it <= 5
type Mention = measured | without_lines | absent
data File { folder: Folder, covered: Covered, mention: Mention }
type Tree = Map<Name, File>

fn run_of(tree: Tree) -> Run {
  project = Project.parse(tree.map((name, file) => "{file.folder.prefix}{name}").join("\n"))
  entries = tree.filter((_, file) => file.mention != :absent).map((name, file) => Entry {
    path: "/ci/{file.folder.prefix}{name}",
    lines: List.filled_by(if file.mention == :measured { name.size } else { 0 }, at => Line {
      number: LineNumber(at + 1),
      hits: if at < file.covered { 1 } else { 0 },
    }),
  })

  var coverage = Coverage.new()
  _ = coverage.add(Report { sources: [], entries }, project)
  Run { project, coverage }
}

// Saves and reloads the baseline between runs, as the command does.
fn baseline_after(history: [Tree]) -> Baseline {
  var current = Baseline.empty()
  for tree in history {
    next = run_of(tree).against(current).next
    current = Baseline.decode(next.encode().bytes)
    expect current == next
  }

  current
}

fn moved(tree: Tree, folders: Map<Name, Folder>) -> Tree {
  Map.of_pairs(
    tree.map((name, file) => (name, File { ..file, folder: folders.get(name) else file.folder }))
  )
}

test "running again changes neither the verdict nor the baseline" (
  history: List<Tree>,
  tree: Tree,
) {
  first = run_of(tree).against(baseline_after(history))
  again = run_of(tree).against(first.next)
  expect again.slipped_count == first.slipped_count and again.next == first.next
}

test "moving files changes no verdict" (
  history: List<Tree>,
  tree: Tree,
  folders: Map<Name, Folder>,
  covered: Map<Name, Covered>,
) {
  // A file can only move once the baseline has it, so a run that was held back is accepted.
  earlier = baseline_after(history)
  before = Run { ..run_of(tree), accepts: run_of(tree).against(earlier).suspects_move }.against(
    earlier
  ).next
  edited = Map.of_pairs(
    tree.map((name, file) => (name, File { ..file, covered: covered.get(name) else file.covered }))
  )
  in_place = run_of(edited).against(before)
  expect run_of(moved(edited, folders)).against(before).slipped_count == in_place.slipped_count
}

test "a file that loses its report fails the run if it had a covered line, and raises nothing" (
  tree: Tree,
  lost: Name,
  folders: Map<Name, Folder>,
) {
  file = tree.get(lost) else return
  before = baseline_after([tree])
  var later = moved(tree, folders)
  later[lost].mention = each(Mention.absent, :without_lines)
  judgment = run_of(later).against(before)
  expect (judgment.slipped_count > 0) == (file.mention == :measured and file.covered > 0)
  expect judgment.next.standards.get(".") == before.standards.get(".")
}

test "an accepted run passes from then on" (history: List<Tree>, tree: Tree) {
  accepted = Run { ..run_of(tree), accepts: true }.against(baseline_after(history))
  expect run_of(tree).against(accepted.next).slipped_count == 0
}
