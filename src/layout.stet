// How the tables that commands print are laid out.
import unicode

// A blank line has to come between two sections.
pub fn section(title: Str, rows: [List<Text>]) -> Text {
  "{title}: {rows.size}\n{indented_table(rows)}"
}

pub fn indented_table(rows: [List<Text>]) -> Text {
  var text = ""
  for line in aligned(rows).lines() { text.add("  {line}\n") }
  text
}

// Returns what a reader sees of this cell in any of these tables.
pub fn as_shown(take cell: Text) -> Text { aligned([[cell]]).trim() }

// A cell may hold a portal's text, which this makes safe to show. It replaces control characters,
// and leaves out some marks that can't be seen.
fn aligned(rows: [List<Text>]) -> Text { unicode.format_table(rows, []) }
