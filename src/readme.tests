// Reads README.md, so that tests can hold the program to what it says.

const contents: [u8] = embed "../README.md"

fn cells(row: Str) -> List<Text> {
  row.replace("`", "").trim_chars("|").split('|').map(cell => "{cell.trim()}")
}

// The cells of the table whose first column has this title, without its titles.
pub fn table_rows(first_title: Str) -> List<List<Text>> {
  text = contents.utf8_lossy()
  found = text.split_text("\n\n").first_where(part => part.starts_with("| {first_title} |"))
    else panic("README.md has no table of {first_title}")
  found.lines()[2..].map(cells)
}

// The fenced block that starts with these words.
pub fn block(start: Str) -> Text {
  text = contents.utf8_lossy()
  text.split_text("```\n").first_where(part => part.starts_with(start))
    else panic("README.md has no block that starts with {start}")
}
