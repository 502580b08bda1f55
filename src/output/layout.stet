// Lays figures out as text.
import unicode
import /src/time
import /src/trial { Trial }

pub type Row = List<Text>

pub const still_inside_warning = "The times of those who are still there only run to the end.\n"

// Returns a line that warns of a plan or a choice, or none if it never left anyone in the hall.
pub fn stranding_warning(trial: Trial) -> Text? {
  if trial.days_not_emptied == 0 { return none }

  days = trial.days.with_noun("day", "days")
  "With {trial.label}, the hall didn't empty on {trial.days_not_emptied} of {days}.\n"
}

// Returns a table with its labels on the left and its figures on the right, followed by a blank
// line. A table with no rows is left out.
pub fn table_text(heading: Row, rows: [Row]) -> Text {
  if rows.is_empty() { return "" }

  indented = rows.map(row => ["  {row[0]}"] + row[1..])
  alignments = List.filled_by(heading.size, at => if at == 0 { unicode.Align.left } else { :right })
  unicode.format_table([heading] + indented, alignments) + "\n"
}

// Formats a quotient with this many decimal places, or as a dash if it has no value.
pub fn ratio(part: i128, whole: i128, places: u8) -> Text {
  if whole == 0 { "-" } else { (F64(part) / F64(whole)).to_fixed(places) }
}

// Formats a total time as hours a day.
pub fn mean_hours(total: i128, days: Int) -> Text { ratio(total, i128(days) * time.hour, 1) }
