// Reads a printed report back, for the tests of any topic.

// One section, without its title or its indentation.
pub fn section(report: Str, title: Str) -> Text {
  (_, some(rest)) = report.cut_text("{title}\n") else panic("the report lacks that section")
  rest.cut_text("\n\n").0.lines().map(line => line.trim_prefix("  ")).join("\n")
}

// The words of each row in a section's table, below its heading.
pub fn rows_of(report: Str, title: Str) -> List<List<Text>> {
  text = section(report, title)
  text.lines()[1..].map(line => line.words().map(word => "{word}"))
}

pub fn number_from_end(row: [Text], places: Int) -> Int {
  row[row.size - places].to_int() else panic("that column holds whole numbers")
}
