// The command: reads the files that it's given, and prints the result. Only this module uses files.
import cli
import glue
import io
import system
import ./coverage { Coverage }
import ./paths
import ./project { Project }
import ./reports { Reports }
import ./summary
import ./tally

// Unites XML coverage reports, and rolls them up by folder.
data Options {
  files: cli.FileOrDash,  // the project's files, one on each line, or - for standard input
  reports: ReportFiles,
}

type ReportFiles = List<cli.File> where it.size > 0

Options is cli.Cli { files as "--files LIST", reports as "REPORT" }

// The run can't go on.
data Stopped { message: Text }

fn read_project(list: cli.FileOrDash) -> Project {
  Project.parse(io.reader_or_stdin(list.path()).read_all()) catch e {
    fail Stopped { message: "can't read the file list: {e}" }
  }
}

// The accepted reports' lines, and what has to be said about the rest.
data United { coverage: Coverage, rejected_count: Int = 0, warnings: Text = "" }

// Holds one report in memory at a time.
fn unite(files: [cli.File], project: Project) -> United {
  var united = United { coverage: Coverage.new() }
  for file in files {
    report = Reports.parse(io.read(file.path())) catch e {
      reason = match e {
        io.Error(unreadable) => "{unreadable.reason}"
        glue.LibraryError(invalid) => invalid.message
      }

      united.warnings += summary.rejected("{file}", reason)
      united.rejected_count += 1
      continue
    }

    unmatched = united.coverage.add(report, project)
    united.warnings += summary.unmatched("{file}", unmatched)
  }

  united
}

fn run(options: Options) -> u8 {
  project = read_project(options.files)
  united = unite(options.reports, project)
  folders = tally.roll_up(
    united.coverage.files.map((file, lines) => ("{paths.parent(file)}", lines.tally()))
  )
  io.write_stdout(united.warnings + summary.folder_table(folders)) catch e {
    fail Stopped { message: "the output is incomplete: {e}" }
  }

  if united.rejected_count > 0 { 3 } else { 0 }
}

fn main() -> u8 {
  options = cli.read<Options>("ratchet") catch e { return cli.report(e) }
  run(options) catch e { io.report(2, "ratchet: {system.unquoted_line(e.message)}") }
}
