// Counts of covered lines, and their totals for each folder.
import json { Json }
import ./paths

pub type Count = Int where it >= 0
pub data Tally { covered: Count, lines: Count } where covered <= lines

pub const uncounted = Tally { covered: 0, lines: 0 }

// A tally that has a percentage.
pub data Share { covered: Count, lines: Count } where covered <= lines and lines > 0

pub Share is Json

pub type Folders = Map<Text, Share>

// This is exact, since a rounded comparison would let coverage leak away a line at a time.
pub fn Share.is_below(self, other: Share) -> Bool {
  i128(@covered) * other.lines < i128(other.covered) * @lines
}

// Returns the fewest further lines that have to be covered to meet the standard.
pub fn Share.shortfall(self, standard: Share) -> Int {
  claim (@covered + result) * standard.lines >= standard.covered * @lines
  claim (@covered + result - 1) * standard.lines < standard.covered * @lines

  // It never asks for more lines than are left to cover.
  claim result <= @lines - @covered

  Int((i128(standard.covered) * @lines + standard.lines - 1) / standard.lines) - @covered
}

// Rounds down, so that 100.00% means every line.
pub fn Share.percent(self) -> Text {
  hundredths = Int(i128(@covered) * 10_000 / @lines)
  "{hundredths / 100}.{(hundredths % 100).zero_pad(2)}%"
}

pub spec fn covered_below(folder: Str, files: [(Text, Tally)]) -> Int {
  files.sum(file => if paths.holds(folder, file.0) { file.1.covered } else { 0 })
}

pub spec fn lines_below(folder: Str, files: [(Text, Tally)]) -> Int {
  files.sum(file => if paths.holds(folder, file.0) { file.1.lines } else { 0 })
}

// A folder that's left out has no lines.
pub spec fn has_total(folders: Folders, folder: Str, covered: Int, lines: Int) -> Bool {
  (folders.get(folder)?.covered else 0) == covered and (folders.get(folder)?.lines else 0) == lines
}

// Takes a folder and a tally for each file, and adds the tally to that folder and all above it.
// Folders with no lines have no percentage, and are left out.
pub fn roll_up(files: [(Text, Tally)]) -> Folders {
  // Each folder's total is the sum of the files below it.
  claim every name: Text {
    has_total(result, name, covered_below(name, files), lines_below(name, files))
  }

  var totals = Map<Text, Share>()
  for at, (folder, file) in files {
    invariant every name: Text {
      has_total(totals, name, covered_below(name, files[..at]), lines_below(name, files[..at]))
    }

    if file.lines == 0 { continue }
    holders = paths.folders_holding(folder)
    for done, holder in holders {
      invariant every name: Text {
        has_total(
          totals,
          name,
          covered_below(name, files[..at])
            + if holders[..done].count(each => each == name) > 0 { file.covered } else { 0 },
          lines_below(name, files[..at])
            + if holders[..done].count(each => each == name) > 0 { file.lines } else { 0 },
        )
      }

      totals[holder] = if totals.get(holder) is some(total) {
        Share { covered: total.covered + file.covered, lines: total.lines + file.lines }
      } else {
        Share { covered: file.covered, lines: file.lines }
      }
    }
  }

  totals
}
