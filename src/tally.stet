// Counts of covered lines, and their totals for each folder.
import json { Json }
import ./paths

pub type Count = Int where it >= 0
pub data Tally { covered: Count, lines: Count } where covered <= lines

// A tally that has a percentage.
pub data Share { covered: Count, lines: Count } where covered <= lines and lines > 0

pub Share is Json

pub type Folders = Map<Text, Share>

// This is exact, since a rounded comparison would let coverage leak away a line at a time.
pub fn Share.is_below(self, other: Share) -> Bool {
  i128(@covered) * other.lines < i128(other.covered) * @lines
}

// Rounds down, so that 100.00% means every line.
pub fn Share.percent(self) -> Text {
  hundredths = Int(i128(@covered) * 10_000 / @lines)
  "{hundredths / 100}.{(hundredths % 100).zero_pad(2)}%"
}

// Takes a folder and a tally for each file, and adds the tally to that folder and all above it.
// Folders with no lines have no percentage, and are left out.
pub fn roll_up(files: [(Text, Tally)]) -> Folders {
  var totals = Map<Text, Share>()
  for (folder, file) in files {
    if file.lines == 0 { continue }
    for holder in paths.folders_holding(folder) {
      totals[holder] = if totals.get(holder) is some(total) {
        Share { covered: total.covered + file.covered, lines: total.lines + file.lines }
      } else {
        Share { covered: file.covered, lines: file.lines }
      }
    }
  }

  totals
}
