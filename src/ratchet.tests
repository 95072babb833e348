// These tests generate a project's history, in which files are edited, moved and deleted.
import ./baseline { KnownFile }
import ./project { Root }
import ./reports { Entry, Line, LineNumber, Report }
import ./standards { compare }
import ./summary
import ./tally { Share }

table Folder | prefix: Str {
  top        | ""
  a          | "a/"
  inner      | "a/b/"
  c          | "c/"
}

// Each file has its own name and number of lines, so its moves can always be recognized.
table Name | size: Int {
  x        | 1
  y        | 2
  z        | 3
  w        | 5
}

type Covered = Int where 0 <= it <= 5
type Mention = measured | without_lines | absent
data File { folder: Folder, covered: Covered, mention: Mention = :measured }
type Tree = Map<Name, File>

// One file in a run's list, and what the run's report says of it.
data Listed { path: Text, size: Int, covered: Covered, mention: Mention = :measured }

fn unreported(path: Str) -> Listed { Listed { path, size: 0, covered: 0, mention: :absent } }

fn run_on(files: [Listed]) -> Run {
  root = Root.parse("/ci") else panic("this root is valid")
  project = Project.parse(files.map(file => file.path).join("\n"), [root])
  entries = files.filter(file => file.mention != :absent).map(file => Entry {
    path: "/ci/{file.path}",
    lines: List.filled_by(if file.mention == :measured { file.size } else { 0 }, at => Line {
      number: LineNumber(at + 1),
      hits: if at < file.covered { 1 } else { 0 },
    }),
  })

  var coverage = Coverage.new()
  _ = coverage.add(Report { sources: [], entries }, project)
  Run { project, coverage }
}

// Lists the tree's files, with `prefix` before each path.
fn listing(tree: Tree, prefix: Str = "") -> List<Listed> {
  tree.map((name, file) => Listed {
    path: "{prefix}{file.folder.prefix}{name}",
    size: name.size,
    covered: file.covered,
    mention: file.mention,
  })
}

fn run_of(tree: Tree) -> Run { run_on(listing(tree)) }

// Saves and reloads the baseline between runs, as the command does.
fn replayed(runs: [Run]) -> Baseline {
  var current = Baseline.empty()
  for run in runs {
    next = run.against(current).next
    current = Baseline.decode(next.encode().bytes)
    expect current == next
  }

  current
}

// Leaves out the last good runs, which differ between projects that took different ways to a state.
fn without_pasts(saved: Baseline) -> Baseline {
  files = Map.of_pairs(saved.files.map((path, known) => (path, KnownFile { ..known, was: none })))
  Baseline { ..saved, files, deleted: Map() }
}

fn baseline_after(history: [Tree]) -> Baseline { replayed(history.map(tree => run_of(tree))) }

fn moved(tree: Tree, folders: Map<Name, Folder>) -> Tree {
  Map.of_pairs(
    tree.map((name, file) => (name, File { ..file, folder: folders.get(name) else file.folder }))
  )
}

fn edited(tree: Tree, covered: Map<Name, Covered>) -> Tree {
  Map.of_pairs(
    tree.map((name, file) => (name, File { ..file, covered: covered.get(name) else file.covered }))
  )
}

test "running again changes neither the verdict nor the baseline" (
  history: List<Tree>,
  tree: Tree,
) {
  first = run_of(tree).against(baseline_after(history))
  again = run_of(tree).against(first.next)
  expect again.slipped_count == first.slipped_count and again.next == first.next
}

test "moving files changes no verdict" (
  history: List<Tree>,
  tree: Tree,
  folders: Map<Name, Folder>,
  covered: Map<Name, Covered>,
) {
  // A file can only move once the baseline has it, so a run that was held back is accepted.
  earlier = baseline_after(history)
  before = Run { ..run_of(tree), accepts: run_of(tree).against(earlier).has_doubtful_move }.against(
    earlier
  ).next
  later = edited(tree, covered)
  in_place = run_of(later).against(before)
  expect run_of(moved(later, folders)).against(before).slipped_count == in_place.slipped_count
}

// Runs on a project whose tree lies in `home`, and which has one file elsewhere.
fn run_in(home: Str, tree: Tree, others_covered: Covered) -> Run {
  run_on(listing(tree, "{home}/") + [Listed { path: "p/other", size: 4, covered: others_covered }])
}

test "renaming a folder changes no verdict, whatever is added to it, edited or deleted" (
  files: Map<Name, (Folder, Covered?, Covered?)>,
  others_covered: (Covered, Covered),
) {
  var earlier = Tree(), later = Tree()
  for name, (folder, was, now) in files {
    if was is some(covered) { earlier[name] = File { folder, covered } }
    if now is some(covered) { later[name] = File { folder, covered } }
  }

  // It takes a file that's followed to tell that a folder was renamed.
  if not earlier.any((name, _) => later.has(name)) { return }
  before = replayed([run_in("p/old", earlier, others_covered.0)])
  in_place = run_in("p/old", later, others_covered.1).against(before)
  run = run_in(each("p/new", "q", "q/deep/old"), later, others_covered.1)
  renamed = run.against(before)
  expect slipped_folders(renamed.folders, before.standards).sorted()
    == slipped_folders(in_place.folders, before.standards).sorted()
  again = run.against(renamed.next)
  expect again.slipped_count == renamed.slipped_count and again.next == renamed.next
}

test "a file that loses its report fails the run if it had a covered line, and raises nothing" (
  tree: Tree,
  lost: Name,
  folders: Map<Name, Folder>,
) {
  file = tree.get(lost) else return
  before = baseline_after([tree])
  var later = moved(tree, folders)
  later[lost].mention = each(Mention.absent, :without_lines)
  judgment = run_of(later).against(before)
  expect (judgment.slipped_count > 0) == (file.mention == :measured and file.covered > 0)
  expect judgment.next.standards.get(".") == before.standards.get(".")
}

test "an accepted run passes from then on" (history: List<Tree>, tree: Tree) {
  accepted = Run { ..run_of(tree), accepts: true }.against(baseline_after(history))
  expect run_of(tree).against(accepted.next).slipped_count == 0
}

// A tree that lies in a folder of its own, and where its files move to.
data Part { folder: Text, tree: Tree, moves: Map<Name, Folder> = Map() }

// Runs on the parts as one project, with every file measured. They share names, so moves are
// stated.
fn run_of_parts(parts: [Part]) -> Run {
  origins = parts.flat_map(part => listing(part.tree, "{part.folder}/"))
  files = parts.flat_map(part => listing(moved(part.tree, part.moves), "{part.folder}/"))
  stated_moves = List.filled_by(files.size, at => (origins[at].path, files[at].path))
  Run { ..run_on(files.map(file => Listed { ..file, mention: :measured })), stated_moves }
}

test "what's saved for one part of a project doesn't depend on the moves in another" (
  ours: Tree,
  our_moves: Map<Name, Folder>,
  theirs: Tree,
  their_moves: Map<Name, Folder>,
) {
  (p, q) = (Part { folder: "p", tree: ours }, Part { folder: "q", tree: theirs })
  before = replayed([run_of_parts([p, q])])
  (p_moved, q_moved) = (Part { ..p, moves: our_moves }, Part { ..q, moves: their_moves })
  alone = run_of_parts([p_moved, q]).against(before).next
  both = run_of_parts([p_moved, q_moved]).against(before).next
  expect both.files.filter((path, _) => path.starts_with("p"))
    == alone.files.filter((path, _) => path.starts_with("p"))
  expect both.standards.filter((folder, _) => folder.starts_with("p"))
    == alone.standards.filter((folder, _) => folder.starts_with("p"))
}

test "after moves, each standard is its folder's share before all of them or after all of them" (
  tree: Tree,
  folders: Map<Name, Folder>,
) {
  before = baseline_after([tree])
  fresh = baseline_after([moved(tree, folders)])
  after = run_of(moved(tree, folders)).against(before).next
  for folder, was in before.standards {
    expect after.standards[folder] == was or after.standards[folder] == fresh.standards.get(folder)
  }

  // No file waits unless some folder would slip.
  if count_slipped(fresh.standards, before.standards) == 0 {
    expect without_pasts(after).files == without_pasts(fresh).files
  }
}

// In a crowd, files share two names and two sizes, so ties and mistaken moves are common.
type Twin = x | y
data Place { folder: Folder, name: Twin }
data Source { is_long: Bool, covered: Covered, mention: Mention }
type Crowd = Map<Place, Source>

fn Place.path(self) -> Text { "{@folder.prefix}{@name}" }

fn Source.size(self) -> Int {
  if @is_long { 2 } else { 1 }
}

fn Source.listed_at(self, path: Str) -> Listed {
  Listed { path, size: @size(), covered: @covered, mention: @mention }
}

// No report names the files in `others`.
fn run_of_crowd(crowd: Crowd, others: [Text] = []) -> Run {
  run_on(
    crowd.map((place, file) => file.listed_at(place.path())) + others.map(path => unreported(path))
  )
}

fn baseline_after_crowds(history: [Crowd]) -> Baseline {
  replayed(history.map(crowd => run_of_crowd(crowd)))
}

test "in a crowd, running again changes neither the verdict nor the baseline" (
  history: List<Crowd>,
  crowd: Crowd,
) {
  first = run_of_crowd(crowd).against(baseline_after_crowds(history))
  again = run_of_crowd(crowd).against(first.next)
  expect again.slipped_count == first.slipped_count and again.next == first.next
}

test "in a crowd, a folder's total is that of its own files, unless the output says otherwise" (
  history: List<Crowd>,
  crowd: Crowd,
) {
  judgment = run_of_crowd(crowd).against(baseline_after_crowds(history))
  notes = summary.file_notes(judgment).lines().map(note => "{note}")
  var expected = Map<Text, Share>()
  for folder in Folder.all {
    var covered = 0, lines = 0
    for place, file in crowd {
      counted_in = Folder.all.first_where(other => {
        notes.has("Still counted in {other.path()}: {place.path()}")
      })

      if not (counted_in else place.folder).prefix.starts_with(folder.prefix) { continue }
      if file.mention == :measured {
        covered += min(file.covered, file.size())
        lines += file.size()
      } else if notes.any(note => note.starts_with("Missing from every report: {place.path()},")) {
        lines += judgment.files.filter(lost => lost.path == place.path())[0].lines
      }
    }

    if lines > 0 { expected[folder.path()] = Share { covered, lines } }
  }

  expect judgment.folders == expected
}

fn Folder.path(self) -> Text {
  if self == :top { "." } else { @prefix.trim_suffix("/") }
}

// Takes away the lines of the files in `lost`, which says whether the report still names each.
fn without_reports(take crowd: Crowd, lost: Map<Place, Bool>) -> Crowd {
  for place, is_named in lost {
    if edit crowd.get(place) is some(file) and file.mention == :measured {
      file.mention = if is_named { :without_lines } else { :absent }
    }
  }

  crowd
}

test "in a crowd, files that lose their lines are named, and raise nothing" (
  crowd: Crowd,
  lost: Map<Place, Bool>,
) {
  before = baseline_after_crowds([crowd])
  judgment = run_of_crowd(without_reports(crowd, lost)).against(before)
  dropped = crowd.filter((place, file) => file.mention == :measured and lost.has(place))
  expect judgment.next == before
  expect (judgment.slipped_count > 0) == dropped.any((_, file) => file.covered > 0)
  expect summary.file_notes(judgment)
    == dropped
      .map((place, _) => place.path())
      .sorted()
      .map(path => "Missing from every report: {path}, so its lines count as not covered\n")
      .join("")
}

test "in a crowd, after any run, losing reports only takes away those files' covered lines" (
  history: List<Crowd>,
  crowd: Crowd,
  lost: Map<Place, Bool>,
) {
  saved = baseline_after_crowds(history + [crowd])
  whole = run_of_crowd(crowd).against(saved)
  judgment = run_of_crowd(without_reports(crowd, lost)).against(saved)
  expect judgment.files.map(file => (file.path, file.moved_from, file.lines))
    == whole.files.map(file => (file.path, file.moved_from, file.lines))
  expect judgment.slipped_count >= whole.slipped_count
  for folder, standard in saved.standards {
    expect not standard.is_below(judgment.next.standards[folder])
  }
}

test "in a crowd, files that are always listed and never measured change nothing" (
  history: List<Crowd>,
  crowd: Crowd,
  places: Set<Place>,
) {
  others = places.map(place => "docs/{place.path()}")
  without = run_of_crowd(crowd).against(baseline_after_crowds(history))
  before = replayed(history.map(earlier => run_of_crowd(earlier, others)))
  judgment = run_of_crowd(crowd, others).against(before)
  expect Judgment { ..judgment, next: without.next } == without
  expect judgment.next.standards == without.next.standards
  expect judgment.next.files == without.next.files
}

// A file before a change, and where it is and what the reports say of it afterward.
data Journey { from: Place, was: Source, to: Place, covered: Covered, mention: Mention }

// Leaves out a file whose path is taken, and doesn't move one onto a path that the baseline has.
fn possible(wanted: [Journey]) -> List<Journey> {
  by_start = Map.of(wanted, journey => (journey.from, journey))
  var taken = Set.of(by_start.keys())
  by_start.map((from, journey) => if taken.add(journey.to) {
    journey
  } else {
    Journey { ..journey, to: from }
  })
}

// Whatever is guessed, a failing run can be given the verdict that it would have had with no moves.
fn expect_stated_moves_change_no_verdict(journeys: [Journey]) {
  before = baseline_after_crowds([Map.of(journeys, file => (file.from, file.was))])
  in_place = run_of_crowd(Map.of(journeys, file => (file.from, file.now()))).against(before)
  unaided = run_of_crowd(Map.of(journeys, file => (file.to, file.now())))
  stated = Run { ..unaided, stated_moves: journeys.map(file => (file.from.path(), file.to.path())) }
  expect stated.against(before).slipped_count == in_place.slipped_count
  guessed = unaided.against(before)
  if guessed.slipped_count > 0 and in_place.slipped_count == 0 {
    expect stated.against(guessed.next).slipped_count == 0
  }
}

fn Journey.now(self) -> Source { Source { ..@was, covered: @covered, mention: @mention } }

test "in a crowd, moves that are stated change no verdict" (wanted: List<Journey>) {
  // A file can only move once the baseline has its lines.
  known = wanted.map(file => Journey { ..file, was: Source { ..file.was, mention: :measured } })
  expect_stated_moves_change_no_verdict(possible(known))
}

test "a run that fails as moved files lose their reports passes once they're back and stated" (
  wanted: List<Journey>,
  added: Crowd,
) {
  journeys = possible(wanted)
  before = baseline_after_crowds([
    Map.of(journeys, file => (file.from, Source { ..file.was, mention: :measured })),
  ])
  var lost = added.filter((place, _) => journeys.all(file => file.from != place))
  var restored = copy lost
  for file in journeys {
    restored[file.to] = Source { ..file.was, mention: :measured }
    lost[file.to] = Source {
      ..file.was,
      mention: if file.to == file.from { :measured } else { file.mention },
    }
  }

  stated_moves = journeys.map(file => (file.from.path(), file.to.path()))
  mended = Run { ..run_of_crowd(restored), stated_moves }
  failed = run_of_crowd(lost).against(before)
  if failed.slipped_count > 0 and mended.against(before).slipped_count == 0 {
    expect mended.against(failed.next).slipped_count == 0
  }
}

test "a stated move that the run doesn't make changes nothing" (
  earlier: Crowd,
  crowd: Crowd,
  wanted: List<(Place, Place)>,
) {
  before = baseline_after_crowds([earlier])
  stated_moves = wanted.map(((from, to)) => (from.path(), to.path()))
  judgment = Run { ..run_of_crowd(crowd), stated_moves }.against(before)
  made = stated_moves.filter(((from, to)) => {
    judgment.files.any(file => file.path == to and file.moved_from == from)
  })

  expect Run { ..run_of_crowd(crowd), stated_moves: made }.against(before) == judgment
}

test "however two files move, stating that gets a failed run to pass" {
  places = [Folder.a, :inner, :c].flat_map(folder => Twin.all.map(name => Place { folder, name }))
  (covered, mention): (Covered, Mention) = each((0, :measured), (2, :measured), (0, :absent))
  first = Source { is_long: each(false, true), covered, mention: :measured }
  second = Source { is_long: each(false, true), covered: each(0, 2), mention: :measured }
  for first_from in places {
    for second_from in places.filter(place => place != first_from) {
      free = places.filter(place => place != first_from and place != second_from)
      for first_to in free {
        for second_to in free.filter(place => place != first_to) {
          expect_stated_moves_change_no_verdict([
            Journey { from: first_from, was: first, to: first_to, covered, mention },
            Journey {
              from: second_from,
              was: second,
              to: second_to,
              covered: second.covered,
              mention: :measured,
            },
          ])
        }
      }
    }
  }
}

// Each row says whether one line of one file ran.
type Rows = List<(Place, Bool, Bool)>

fn one_line(path: Str, is_second: Bool, ran: Bool) -> Entry {
  Entry {
    path,
    lines: [Line { number: if is_second { 2 } else { 1 }, hits: if ran { 1 } else { 0 } }],
  }
}

fn run_of_reports(listed: Set<Place>, reports: [Rows]) -> Run {
  root = Root.parse(".") else panic("this root is valid")
  project = Project.parse(listed.map(place => place.path()).join("\n"), [root])
  var coverage = Coverage.new()
  for rows in reports {
    entries = rows.map(((place, is_second, ran)) => one_line(place.path(), is_second, ran))
    _ = coverage.add(Report { sources: [], entries }, project)
  }

  Run { project, coverage }
}

test "repeating and reordering reports changes no total and no guess at a move" (
  earlier: Crowd,
  reports: List<Rows>,
) {
  before = baseline_after_crowds([earlier])
  listed = Set.of(reports.flat_map(rows => rows.map(row => row.0)))
  backward = reports.reversed().map(rows => rows.reversed())
  expect run_of_reports(Set.of(listed.keys().reversed()), backward + reports).against(before)
    == run_of_reports(listed, reports).against(before)
}

// Adds a report that has an entry for each of the lines, all under one path.
fn Run.with_report(self, path: Str, lines: [(Bool, Bool)]) -> Run {
  var coverage = copy @coverage
  entries = lines.map(((is_second, ran)) => one_line(path, is_second, ran))
  _ = coverage.add(Report { sources: [], entries }, @project)
  Run { ..self, coverage }
}

test "leaving an ambiguous path unmatched lifts no standard higher than matching it would" (
  files: Map<Place, (Source, Source)>,
  name: Twin,
  lines: List<(Bool, Bool)>,
) {
  before = baseline_after_crowds([Map.of_pairs(files.map((place, file) => (place, file.0)))])
  run = run_of_crowd(Map.of_pairs(files.map((place, file) => (place, file.1))))
  unmatched = run.with_report(name.name, lines).against(before).next
  for meant in files.keys().filter(place => place.name == name) {
    matched = run.with_report("/ci/{meant.path()}", lines).against(before).next
    for folder, _ in before.standards {
      expect not matched.standards[folder].is_below(unmatched.standards[folder])
    }
  }
}

// Where a file starts and where it moves to, and its covered lines before and after it's edited.
data Fate { from: Folder, to: Folder, was: Covered, now: Covered }

// The tree's files move and are then edited. A bare path could mean one of them or a document.
fn expect_ambiguity_does_no_harm(
  fates: Map<Name, Fate>,
  meant: Name,
  hidden: [Bool],
  moves_earlier: Bool,
) {
  ends_in = fates.get(meant)?.to else return
  first =
    Map.of_pairs(fates.map((name, fate) => (name, File { folder: fate.from, covered: fate.was })))
  second = moved(first, Map.of_pairs(fates.map((name, fate) => (name, fate.to))))
  third = edited(second, Map.of_pairs(fates.map((name, fate) => (name, fate.now))))
  runs = [first, second, third].map(tree => run_on(listing(tree) + [unreported("docs/{meant}")]))
  lines = List.filled_by(hidden.size, at => {
    Line { number: LineNumber(10 + at), hits: if hidden[at] { 1 } else { 0 } }
  })

  [ambiguous, matched] = ["{meant}", "/ci/{ends_in.prefix}{meant}"].map(path => {
    var run = copy runs[2]
    _ = run.coverage.add(Report { sources: [], entries: [Entry { path, lines }] }, run.project)
    run
  }) else panic("there are two paths")

  before = replayed(runs[..if moves_earlier { 2 } else { 1 }])
  after = ambiguous.against(before).next

  // A first standard may be set too high, as README.md says.
  kept = Baseline {
    ..after,
    standards: after.standards.filter((folder, _) => before.standards.has(folder)),
  }

  at_once = matched.against(before)
  later = matched.against(kept)
  expect Set.of(slipped_folders(at_once.folders, before.standards))
    .has_all(Set.of(slipped_folders(later.folders, kept.standards)))
}

test "while files move, an ambiguous path makes no folder slip in the run that matches it" (
  fates: Map<Name, Fate>,
  meant: Name,
  hidden: List<Bool>,
  moves_earlier: Bool,
) {
  expect_ambiguity_does_no_harm(fates, meant, hidden, moves_earlier)
}

test "wherever a file moves, matching an ambiguous path later causes no slip, whatever it means" {
  moves_earlier = each(false, true)
  for from in Folder.all {
    for to in Folder.all {
      for covered in [Covered(0), 1, 2] {
        fates: Map<Name, Fate> = Map.of_pairs([
          (:y, Fate { from, to, was: covered, now: covered }),
          (:z, Fate { from, to: from, was: 2, now: 3 }),
          (:w, Fate { from: to, to, was: 3, now: 5 }),
        ])
        for meant in Name.all {
          expect_ambiguity_does_no_harm(fates, meant, [false, false, false], moves_earlier)
        }
      }
    }
  }
}

// Three runs, of which the last fails, since it misses that p/old has become r/new. Meanwhile the
// tree's files move in the second run, and may still be waiting when the third edits them.
data Story {
  tree: Map<Name, (Folder, Covered)>,
  moves: Map<Name, Folder>,
  edits: Map<Name, Covered>,
  others: Map<Place, (Source?, Source?)>,  // These come, go or change in the third run.
  is_ambiguous: Bool,
}

fn Story.run(self, step: Int) -> Run {
  var tree = Map.of_pairs(@tree.map((name, (folder, covered)) => (name, File { folder, covered })))
  if step >= 2 { tree = moved(tree, @moves) }
  if step >= 3 { tree = edited(tree, @edits) }
  var files: List<Listed> = [
    Listed { path: "p/stays", size: 4, covered: 0 },
    if step < 3 {
      Listed { path: "p/old", size: 7, covered: 5 }
    } else {
      Listed { path: "r/new", size: 6, covered: 5 }
    },
    unreported("docs/z"),
  ]
  files.append(listing(tree))
  for place, (was, now) in @others {
    file = (if step < 3 { was } else { now }) else continue
    files.push(file.listed_at("{place.path()}.js"))
  }

  run = run_on(files)
  if step == 3 and @is_ambiguous { run.with_report("z", [(false, false)]) } else { run }
}

fn lies_in(path: Str, folder: Str) -> Bool { folder == "." or path.starts_with("{folder}/") }

fn folder_of(path: Str) -> Text {
  if path.has('/') { path.cut_last('/').0 } else { "." }
}

test "a doubtful move holds back the folders that are involved, and no others" (drawn: Story) {
  story = Story { ..drawn, is_ambiguous: false }
  before = replayed([story.run(1), story.run(2)])
  run = story.run(3)
  listed_before = Set.of(before.files.keys()).union(before.unmeasured)
  changed = listed_before.union(run.project.files).filter(path => {
    listed_before.has(path) != run.project.files.has(path)
      or (run.coverage.files.has(path) and not before.files.has(path))
  })

  places = changed.keys() + changed.filter_map(path => "{try before.files.get(path)?.counted_in}/")
  judgment = run.against(before)
  var expected = copy before
  for folder, now in judgment.folders {
    if places.any(place => lies_in(place, folder)) { continue }
    was = before.standards.get(folder) else now
    expected.standards[folder] = if was.is_below(now) { now } else { was }
  }

  for file in judgment.files {
    folder = file.record().counted_in else folder_of(file.path)
    if not places.any(place => lies_in(place, folder)) {
      expected.files[file.path] = file.record()
    } else if edit expected.files.get(file.path) is some(record) {
      record.lines = file.lines
    } else if file.is_reported and file.lines > 0 {
      expected.pending[file.path] = KnownFile { ..file.record(), counted_in: none }
    }
  }

  expect judgment.has_doubtful_move and without_pasts(judgment.next) == without_pasts(expected)
}

fn expect_same_as_first_time(
  story: Story,
  stated: [(Place, Place)],
  excluded: Set<Folder> = Set(),
) {
  before = replayed([story.run(1), story.run(2)])
  var stated_moves = stated.map(((from, to)) => ("{from.path()}.js", "{to.path()}.js"))
  stated_moves.push(("p/old", "r/new"))
  failing = story.run(3).excluding(excluded)
  mended = Run { ..failing, stated_moves }
  first = mended.against(before)
  again = mended.against(failing.against(before).next)
  expect again.slipped_count == first.slipped_count
  expect without_pasts(again.next).files == without_pasts(first.next).files
  expect again.next.standards.size == first.next.standards.size
  for folder, standard in again.next.standards {
    expect compare(standard, first.next.standards.get(folder)) == :held
  }
}

test "after a doubtful move has failed a run, --moved does what it would have the first time" (
  story: Story,
  stated: List<(Place, Place)>,
) {
  expect_same_as_first_time(story, stated)
}

test "--moved does what it would have at first, however a waiting move's folders have changed" {
  // z leaves a for c, and y stays, goes with it or goes to the top.
  expect_same_as_first_time(
    Story {
      tree: Map.of_pairs([(:z, (:a, 2)), (:y, (:a, 0)), (:w, (:c, each(0, 4)))]),
      moves: Map.of_pairs([(:z, :c), (:y, each(:a, :c, :top))]),
      edits: Map.of_pairs([(:z, each(2, 3)), (:y, each(0, 1, 2)), (:w, each(0, 1, 4, 5))]),
      others: Map(),
      is_ambiguous: each(false, true),
    },
    [],
  )
}

test "--moved onto an unmeasured file in a folder that improved does what it would have at first" {
  (from, to) = (Place { folder: :a, name: :x }, Place { folder: :c, name: :y })
  untested = Source { is_long: false, covered: 0, mention: :measured }
  idle = Source { ..untested, mention: :absent }
  story = Story {
    tree: Map.of_pairs([(:w, (:c, 0))]),
    moves: Map(),
    edits: Map.of_pairs([(:w, 5)]),
    others: Map.of_pairs([(from, (untested, none)), (to, (idle, idle))]),
    is_ambiguous: false,
  }

  expect_same_as_first_time(story, [(from, to)])
}

// The top can't be excluded, so it stands for a folder that has no files.
fn Run.excluding(take self, folders: Set<Folder>) -> Run {
  for folder in folders {
    @project.exclude(if folder == :top { "empty" } else { folder.path() })
  }

  self
}

fn is_within(path: Str, folders: Set<Folder>) -> Bool {
  folders.any(folder => folder != :top and path.starts_with(folder.prefix))
}

test "an excluded folder has no total, and keeps its standard unless the run is accepted" (
  history: List<(Crowd, Set<Folder>)>,
  crowd: Crowd,
  excluded: Set<Folder>,
  accepts: Bool,
) {
  before = replayed(history.map(((earlier, folders)) => run_of_crowd(earlier).excluding(folders)))
  run = Run { ..run_of_crowd(crowd).excluding(excluded), accepts }
  judgment = run.against(before)
  for folder in Folder.all.filter(folder => is_within(folder.prefix, excluded)) {
    expect not judgment.folders.has(folder.path())
    expect judgment.next.standards.get(folder.path())
      == if accepts { none } else { before.standards.get(folder.path()) }
  }

  expect run.against(judgment.next).next == judgment.next
}

test "while nothing moves, excluding files gives what deleting them would, with no note" (
  files: Map<Place, (Source, Source)>,
  was_excluded: Bool,
  excluded: Set<Folder>,
) {
  earlier = run_of_crowd(Map.of_pairs(files.map((place, file) => (place, file.0))))
  before = replayed([if was_excluded { earlier.excluding(excluded) } else { earlier }])
  crowd = Map.of_pairs(files.map((place, file) => (place, file.1)))
  judgment = run_of_crowd(crowd).excluding(excluded).against(before)

  // A file that's measured for the first time could be taken for one of those that are deleted.
  forgetful = Baseline {
    ..before,
    files: before.files.filter((path, _) => not is_within(path, excluded)),
  }

  kept = crowd.filter((place, _) => not is_within(place.path(), excluded))
  without = run_of_crowd(kept).against(forgetful)
  expect judgment.folders == without.folders and judgment.next.standards == without.next.standards
  expect summary.file_notes(judgment) == summary.file_notes(without)
}

test "the top has just the listed files outside the excluded folders, whatever moved" (
  history: List<(Crowd, Set<Folder>)>,
  crowd: Crowd,
  excluded: Set<Folder>,
  stated: List<(Place, Place)>,
) {
  before = replayed(history.map(((earlier, folders)) => run_of_crowd(earlier).excluding(folders)))
  measured =
    Map.of_pairs(crowd.map((place, file) => (place, Source { ..file, mention: :measured })))
  stated_moves = stated.map(((from, to)) => (from.path(), to.path()))
  judgment = Run { ..run_of_crowd(measured).excluding(excluded), stated_moves }.against(before)
  outside = measured.filter((place, _) => not is_within(place.path(), excluded)).values()
  expect (judgment.folders.get(".")?.lines else 0) == outside.sum(file => file.size())
  expect (judgment.folders.get(".")?.covered else 0)
    == outside.sum(file => min(file.covered, file.size()))
}

test "whatever becomes of the excluded files, a run says the same and saves the same standards" (
  history: List<Crowd>,
  crowd: Crowd,
  regenerated: Crowd,
  excluded: Set<Folder>,
) {
  before = baseline_after_crowds(history)
  var other = crowd.filter((place, _) => not is_within(place.path(), excluded))
  for place, file in regenerated {
    if is_within(place.path(), excluded) { other[place] = file }
  }

  // Neither run leaves an excluded folder with no file at all.
  kept = excluded.filter(folder => folder != :top).map(folder => "{folder.prefix}kept")
  one = run_of_crowd(crowd, kept).excluding(excluded).against(before)
  another = run_of_crowd(other, kept).excluding(excluded).against(before)
  expect one.folders == another.folders and one.next.standards == another.next.standards
  expect summary.file_notes(one) == summary.file_notes(another)
}

test "moving files changes no verdict, unless they enter or leave the excluded folders" (
  tree: Tree,
  excluded: Set<Folder>,
  wanted: Map<Name, Folder>,
  covered: Map<Name, Covered>,
) {
  before = replayed([run_of(tree), run_of(tree).excluding(excluded)])
  folders = wanted.filter((name, to) => {
    tree.get(name) is some(file)
      and is_within(file.folder.prefix, excluded) == is_within(to.prefix, excluded)
  })

  later = edited(tree, covered)
  in_place = run_of(later).excluding(excluded).against(before)
  expect run_of(moved(later, folders)).excluding(excluded).against(before).slipped_count
    == in_place.slipped_count
}

test "after a doubtful move with folders excluded, --moved does what it would have the first time" (
  story: Story,
  stated: List<(Place, Place)>,
  excluded: Set<Folder>,
) {
  expect_same_as_first_time(story, stated, excluded)
}

// The rest of this file checks explanations, on a crowd that changes a little between runs.
type Edit = write(Place, Source) | cover(u8, Covered) | delete(u8) | move(u8, Place, Bool)
type Edits = List<Edit> where it.size <= 3
type Odds = Int where 0 <= it <= 9
data Commit { edits: Edits, odds: Odds }

// A u8 picks one of the files that are there. About one run in ten is accepted.
fn runs_of(take crowd: Crowd, commits: [Commit]) -> List<Run> {
  var runs: List<Run> = [run_of_crowd(crowd)]
  for commit in commits {
    var stated_moves = List<(Text, Text)>()
    for change in commit.edits {
      places = crowd.keys()
      if places.is_empty() and change is not :write(_, _) { continue }
      match change {
        :write(place, file) => crowd[place] = file
        :cover(pick, covered) => {
          edit file = crowd[places[Int(pick) % places.size]]
          file = Source { ..file, covered: covered % 3, mention: :measured }
        }
        :delete(pick) => _ = crowd.swap_remove(places[Int(pick) % places.size])
        :move(pick, to, is_stated) => {
          from = places[Int(pick) % places.size]
          file = crowd.swap_remove(from) else panic("it was picked from the crowd")
          crowd[to] = file
          if is_stated { stated_moves.push((from.path(), to.path())) }
        }
      }
    }

    runs.push(Run { ..run_of_crowd(crowd), stated_moves, accepts: commit.odds == 7 })
  }

  runs
}

// Covered and measured lines, by a file's number.
type Snapshot = Map<Int, (Int, Int)>

// A plain model, which numbers every file and keeps each folder's last good run whole. It takes the
// moves, the counts and the standards from the judgment, and never reads a saved past.
data Memory {
  latest_paths: List<Text> = [],
  at_path: Map<Text, List<Int>> = Map(),  // Those last seen at each path, with the latest last.
  good_runs: Map<Text, Snapshot> = Map(),
}

fn Memory.seeing(take self, files: [TrackedFile]) -> Memory {
  for file in files {
    if file.moved_from is some(from) {
      number = @at_path[from].pop() else panic("a file moves from where it was seen")
      @latest_paths[number] = file.path
      @at_path.get_or_insert(file.path, []).push(number)
    } else if @at_path.get_or_insert(file.path, []).is_empty() {
      @at_path[file.path].push(@latest_paths.size)
      @latest_paths.push(file.path)
    }
  }

  self
}

fn Memory.snapshot(self, folder: Str, files: [TrackedFile]) -> Snapshot {
  counted = files.filter(
    file => file.lines > 0 and file.counts_in() is some(inner) and lies_in("{inner}/", folder)
  )
  Map.of(counted, file => {
    number = @at_path[file.path].last() else panic("the file has been seen")
    (number, (Int(file.covered), Int(file.lines)))
  })
}

fn Memory.after(self, run: Run, before: Baseline, judgment: Judgment) -> Memory {
  var next = if run.accepts { Memory {} } else { copy self }, held_back = Set<Text>()
  if judgment.has_doubtful_move {
    held_back = involved_folders(before, run.project, run.coverage)
  } else {
    next = next.seeing(judgment.files)
  }

  for folder, now in judgment.folders {
    if held_back.has(folder) { continue }
    standard = judgment.next.standards[folder]
    if now.covered * standard.lines == standard.covered * now.lines {
      next.good_runs[folder] = next.snapshot(folder, judgment.files)
    }
  }

  next
}

// Returns the line of every file that has a loss, whether or not a folder below has it too.
fn Memory.blamed(self, folder: Str, judgment: Judgment) -> List<Text> {
  standard = judgment.standards[folder]
  present = @snapshot(folder, judgment.files)
  var found = List<(Int, Text, Text)>()
  for number, path in @latest_paths {
    (covered, lines) = present.get(number) else (0, 0)
    was = @good_runs[folder].get(number) else (0, 0)
    loss = standard.covered * (lines - was.1) - standard.lines * (covered - was.0)
    now = if lines == 0 { "gone" } else { "{covered}/{lines}" }
    earlier = if was.1 == 0 { "new here" } else { "was {was.0}/{was.1}" }
    detail = if covered == lines {
      ""
    } else if judgment.files.any(file => file.path == path and not file.is_reported) {
      "; missing from every report"
    } else if covered + 1 == lines {
      "; not covered: {lines}"
    } else {
      "; not covered: {covered + 1}-{lines}"
    }

    if loss > 0 {
      found.push((-loss, path, "  {path}: {now}, {earlier}{detail}\n"))
    }
  }

  found.sorted().map(entry => entry.2)
}

fn Memory.explanation(self, judgment: Judgment) -> Text {
  seen = @seeing(judgment.files)
  slipped = judgment.folders
    .filter((folder, now) => judgment.standards.get(folder) is some(best) and now.is_below(best))
    .keys()
    .sorted()
  var text = ""
  for folder in slipped {
    (now, standard) = (judgment.folders[folder], judgment.standards[folder])
    var needed = 1
    while (now.covered + needed) * standard.lines < standard.covered * now.lines { needed += 1 }
    text += "{folder} needs {needed} more covered line{if needed == 1 { "" } else { "s" }}.\n"
    below = slipped
      .filter(other => other != folder and lies_in(other, folder))
      .flat_map(other => seen.blamed(other, judgment))
    text += seen.blamed(folder, judgment).filter(line => not below.has(line)).join("")
  }

  text
}

fn expect_explained_as_modeled(runs: [Run]) {
  var before = Baseline.empty(), memory = Memory {}
  for run in runs {
    judgment = run.against(before)
    saved = Baseline.decode(judgment.next.encode().bytes)
    if not run.accepts {
      explained = summary.explanation(judgment, run.coverage)
      expect explained == memory.explanation(judgment)
      expect summary.explanation(run.against(saved), run.coverage) == explained
      expect_fair(explained)
    }

    // If nothing else calls for a rewrite, only a change to a last good run does.
    next = memory.after(run, before, judgment)
    if not run.accepts and without_pasts(saved) == without_pasts(before) {
      expect (saved == before) == (next.good_runs == memory.good_runs)
    }

    (before, memory) = (saved, next)
  }
}

// Reads just the text. Each folder has a file under it or below it, and each file has changed.
fn expect_fair(explained: Str) {
  var folders = List<Text>(), blaming = List<Text>()
  for line in explained.lines() {
    words = line.replace(",", "").replace(";", "").words().map(word => "{word}")
    if line.starts_with("  ") {
      expect words[1] != words[3]
      blaming.push(folders[folders.size - 1])
    } else {
      folders.push(words[0])
    }
  }

  expect folders.all(folder => blaming.any(other => lies_in("{other}/", folder)))
}

test "each run's explanation agrees with a plain model, and with that of the run repeated" (
  crowd: Crowd,
  commits: List<Commit>,
) {
  expect_explained_as_modeled(runs_of(crowd, commits))
}

test "explanations agree with a plain model when a project's files all move at once" (
  history: List<Tree>,
) {
  expect_explained_as_modeled(history.map(tree => run_of(tree)))
}

test "explanations agree with a plain model during and after a doubtful move" (
  story: Story,
  edits: Map<Name, Covered>,
) {
  later = Story { ..story, edits }.run(3)
  mended = Run { ..later, stated_moves: [("p/old", "r/new")] }
  expect_explained_as_modeled([story.run(1), story.run(2), story.run(3), later, mended])
}

test "explanations agree with a plain model when runs exclude one folder or another" (
  crowd: Crowd,
  commits: List<(Commit, Set<Folder>)>,
) {
  var runs = runs_of(crowd, commits.map(commit => commit.0))
  for at, (_, excluded) in commits { runs[at + 1] = runs[at + 1].excluding(excluded) }
  expect_explained_as_modeled(runs)
}
