// Counts of covered lines, and their totals for each folder.
import ./paths

pub type Count = Int where it >= 0
pub data Tally { covered: Count, lines: Count } where covered <= lines

// Rounds down, so that 100.00% means every line.
pub fn Tally.percent(self) -> Text {
  require @lines > 0

  hundredths = Int(i128(@covered) * 10_000 / @lines)
  "{hundredths / 100}.{(hundredths % 100).zero_pad(2)}%"
}

// Takes a folder and a tally for each file, and adds the tally to that folder and all above it.
// Folders with no lines have no percentage, and are left out.
pub fn roll_up(files: [(Text, Tally)]) -> Map<Text, Tally> {
  var totals = Map<Text, Tally>()
  for (folder, file) in files {
    if file.lines == 0 { continue }
    for holder in paths.folders_holding(folder) {
      edit total = totals.get_or_insert(holder, Tally { covered: 0, lines: 0 })
      total = Tally { covered: total.covered + file.covered, lines: total.lines + file.lines }
    }
  }

  totals
}
