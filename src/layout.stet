// Lays out lines and columns of text, so that splitting it into lines and words undoes that.
part proofs/layout

import unicode

pub spec fn is_word(text: [u8]) -> Bool {
  text.size > 0 and every byte in text { not byte.is_space() }
}

pub spec fn is_one_line(text: [u8]) -> Bool { not text.has('\n') and not text.has('\r') }

// Whether a line has the words of these entries of a table's row, in order, and no others.
pub spec fn reads_as(line: [u8], entries: [[u8]]) -> Bool {
  line.word_list() == entries.flat_map(entry => entry.word_list())
}

// Returns a line for each row, with the columns lined up. `unicode.format_table` would drop or
// replace some characters, and then a name wouldn't read back.
pub fn aligned(rows: [List<Text>]) -> List<Text> {
  proved require every row in rows {
    every entry in row { is_one_line(entry) }
  }

  claim result.size == rows.size
  claim every index, line in result { is_one_line(line) and reads_as(line, rows[index]) }

  widths = column_widths(rows)
  var lines = List<Text>()
  for row in rows { lines.push(padded(row, widths)) }
  lines
}

fn column_widths(rows: [List<Text>]) -> List<Int> {
  var widths = List<Int>()
  for row in rows {
    widths.grow_to(row.size, 0)
    for column, entry in row {
      widths[column] = max(widths[column], unicode.display_width(entry))
    }
  }

  widths
}

fn padded(row: [Text], widths: [Int]) -> Text {
  proved require every entry in row { is_one_line(entry) }
  claim is_one_line(result) and reads_as(result, row)

  var line = ""
  for column, entry in row {
    invariant is_one_line(line) and reads_as(line, row[..column])

    if column > 0 {
      gap = spaces(2 + max(widths[column - 1] - unicode.display_width(row[column - 1]), 0))
      line.add(gap)
    }

    line.add(entry)
  }

  line
}

fn spaces(count: Int) -> Text {
  claim result.size == max(count, 0) and every byte in result.bytes { byte == ' ' }

  " ".repeat(count)
}

// Ends each line with a line feed.
pub fn joined(lines: [Text]) -> Text {
  proved require every line in lines { is_one_line(line) }
  claim result.line_list() == lines

  var text = ""
  for index, line in lines {
    invariant text == ended(lines[..index])

    text.add("{line}\n")
  }

  proof ended_lines_split(lines)
  text
}
