// The command: reads its inputs, saves the baseline and prints. Only this module uses files.
import cli
import glue
import io
import system
import ./baseline { Baseline }
import ./coverage { Coverage, report_lists, report_runs }
import ./paths
import ./project { Project, Root }
import ./ratchet { Judgment, Run, Verdict }
import ./reports { LineNumber, Reports }
import ./standards { meets, never_lower }
import ./summary { Saving }

// Unites XML coverage reports, and fails if any folder has slipped below its standard.
data Options {
  files: cli.FileOrDash,  // the project's files, one on each line
  baseline: cli.File,  // where the standards are kept, which the first run creates
  dry_run: Bool,  // give the verdict, but save nothing
  explain: Bool,  // say what each slipped folder needs, and which files are to blame
  accept: Bool,  // make this run the baseline, even where that lowers it
  root: List<Text>,  // where a machine keeps the project, or with =FOLDER, one folder of it
  exclude: List<Text>,  // a folder whose files count toward nothing, such as generated code
  moved: List<(Text, Text)>,  // a move that wasn't recognized
  reports: ReportFiles,
}

type ReportFiles = List<cli.File> where it.size > 0

Options is cli.Cli {
  files as "--files LIST",
  baseline as "--baseline FILE",
  root as "--root PATH",
  exclude as "--exclude FOLDER",
  moved as "--moved OLD=NEW",
  reports as "REPORT"
}

// The run can't go on.
data Stopped { message: Text }

fn read_project(options: Options) -> Project {
  // Just the folders that this command line names are excluded.
  claim if succeeds {
    every folder: Text {
      result.excluded.has(folder)
        == (any written in options.exclude { paths.clean(written) == folder })
    }
  }

  roots = options.root.map(text => {
    Root.parse(text)
      else fail Stopped { message: "--root: {text} names a folder outside the project" }
  })

  var project = Project.parse(io.reader_or_stdin(options.files.path()).read_all(), roots) catch e {
    fail Stopped { message: "can't read the file list: {e}" }
  }

  for folder in options.exclude {
    project.exclude(folder) catch e { fail Stopped { message: "--exclude: {folder} {e.reason}" } }
  }

  project
}

fn checked_move(from: Str, to: Str, project: Project) -> (Text, Text) {
  move = (paths.clean(from), paths.clean(to))
  if project.files.has(move.0) {
    fail Stopped { message: "--moved: {from} is still in the file list" }
  }

  if not project.files.has(move.1) {
    fail Stopped { message: "--moved: {to} isn't in the file list" }
  }

  move
}

// The accepted reports' lines, and what has to be said about the rest.
data United { coverage: Coverage, rejected_count: Int = 0, warnings: Text = "" }

// The coverage has just the lines of the reports that have been accepted so far, in whatever order
// and however often.
spec fn has_accepted_lines(coverage: Coverage, project: Project) -> Bool {
  every file: Text, number: LineNumber {
    coverage.covers(file, number)
        == (any Reports.parse(_) returned report { report_runs(report, project, file, number) })
      and coverage.measures(file, number)
        == (any Reports.parse(_) returned report { report_lists(report, project, file, number) })
  }
}

// Holds one report in memory at a time.
fn unite(files: [cli.File], project: Project) -> United {
  claim has_accepted_lines(result.coverage, project)

  // Each file is read in turn, and just what was read is parsed.
  claim io.read.calls.size == files.size
  claim before io.read(path, _) {
    files.get(io.read.calls.size) is some(file) and path == file.path()
  }

  claim before Reports.parse(xml) { last io.read returned contents and xml == contents }
  claim after io.read returned contents { Reports.parse(contents) called }

  // A report is rejected only if that fails.
  claim (result.rejected_count > 0) == (io.read failed _ or Reports.parse failed _)

  var united = United { coverage: Coverage.new() }
  for file in files {
    report = Reports.parse(io.read(file.path())) catch e {
      reason = match e {
        io.Error(unreadable) => "{unreadable.reason}"
        glue.LibraryError(invalid) => invalid.message
      }

      united.warnings += summary.rejected("{file}", reason)
      united.rejected_count += 1
      continue
    }

    unmatched = united.coverage.add(report, project)
    united.warnings += summary.unmatched("{file}", unmatched)
  }

  united
}

fn read_baseline(path: Path) -> Baseline {
  saved = io.read(path) catch io.Error { reason: :missing, .. } { return Baseline.decode(none) }
  Baseline.decode(saved)
}

// The judgment is made under the file's lock, so that runs which overlap keep each other's raises.
fn judge_and_save(path: Path, run: Run) -> (Judgment, Saving) {
  claim never uses files except [io.update]
  claim io.update.calls.size == 1
  claim if succeeds {
    last Run.against(judged, before) returned judgment
      and identical(judged, run)
      and identical(judgment, result.0)
      and (judgment.slipped_count == 0) == meets(judgment.folders, before.standards)
  }

  claim before io.update(updated, _, _, _) { updated == path }

  var outcome: (Judgment, Saving)? = none
  io.update(path, saved => {
    // What's written reads back as the next baseline after the one that the file held.
    claim if succeeds { run.against(Baseline.decode(saved)).next.is_saved_as(result) }

    // So unless the run is accepted, no standard in the file is lost or lowered.
    claim if succeeds and not run.accepts {
      any next: Baseline {
        next.is_saved_as(result) and never_lower(Baseline.decode(saved).standards, next.standards)
      }
    }

    // The judgment that's returned is the one that was saved.
    claim if succeeds {
      outcome is some(done) and identical(done.0, run.against(Baseline.decode(saved)))
    }

    before = Baseline.decode(saved)
    judgment = run.against(before)
    if saved is some(bytes) and judgment.next == before {
      outcome = (judgment, :unchanged)
      return copy bytes
    }

    outcome = (judgment, if saved is none { :started } else { :updated })
    judgment.next.encode().into_bytes()
  })

  outcome else panic("io.update succeeded without calling its function")
}

table exit_code(verdict: Verdict) -> u8 {
  :pass or :accepted(_)             => 0
  :slipped(_)                       => 1
  :rejected(_) or :nothing_measured => 3
}

// No other code, now or later, writes a file.
claim never uses files except [files.read, judge_and_save]
claim never uses judge_and_save except [run_ratchet]

fn run_ratchet(options: Options) -> u8 {
  claim if options.dry_run { judge_and_save never called }
  claim before judge_and_save(_, given) { given.accepts == options.accept }
  claim before judge_and_save(_, _) { last unite returned united and united.rejected_count <= 0 }

  // What's judged is the union of the reports that were asked for.
  claim before Run.against(judged, _) {
    last unite(files, listed) returned united
      and identical(files, options.reports)
      and judged.accepts == options.accept
      and identical(judged.project, listed)
      and identical(judged.coverage, united.coverage)
  }

  claim before Run.against(judged, _) {
    last read_project(given) returned listed
      and identical(given, options)
      and identical(judged.project, listed)
  }

  // A complete run is always saved, to the baseline that was named, unless it's a dry run.
  claim before judge_and_save(path, _) { path == options.baseline.path() }
  claim if succeeds and result != 3 and not options.dry_run { judge_and_save returned _ }

  // The table can only say "improved" of a judgment that was saved, unless it's a dry run.
  claim before summary.folder_table(shown, is_complete) {
    if is_complete and not options.dry_run {
      last judge_and_save returned saved and identical(saved.0, shown)
    }
  }

  // The exit code says whether the reports were complete, and if so, whether a folder slipped.
  claim if succeeds {
    last unite(_, listed) returned united
      and (result == 3)
        == (united.rejected_count > 0 or not united.coverage.has_included_lines(listed))
  }

  claim if succeeds and result != 3 {
    last Run.against(_, before) returned judgment
      and result == if options.accept or meets(judgment.folders, before.standards) { 0 } else { 1 }
  }

  project = read_project(options)
  stated_moves = options.moved.map(((from, to)) => checked_move(from, to, project))
  united = unite(options.reports, project)
  incomplete = ratchet.incompleteness(united.coverage, project, united.rejected_count)
  run = Run { project, coverage: united.coverage, stated_moves, accepts: options.accept }
  path = options.baseline.path()
  (judgment, saving) = {
    if options.dry_run or incomplete is not none {
      (run.against(read_baseline(path)), Saving.skipped)
    } else {
      judge_and_save(path, run)
    }
  } catch e {
    fail Stopped { message: "can't use the baseline: {e}" }
  }

  verdict = incomplete else run.verdict(judgment)
  explains = options.explain and verdict is :slipped(_)
  output = united.warnings
    + summary.file_notes(judgment)
    + summary.folder_table(judgment, is_complete: incomplete is none)
    + (if explains { summary.explanation(judgment, run.coverage) } else { "" })
    + summary.verdict(verdict, saving)
  io.write_stdout(output) catch e { fail Stopped { message: "the output is incomplete: {e}" } }

  exit_code(verdict)
}

fn main() -> u8 {
  options = cli.read<Options>("ratchet") catch e { return cli.report(e) }
  run_ratchet(options) catch e { io.report(2, "ratchet: {system.unquoted_line(e.message)}") }
}
