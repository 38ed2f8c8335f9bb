// Lemmas about splitting text into words and lines.
part of layout

pub proof fn word_is_whole(word: [u8]) {
  require is_word(word)
  claim word.word_list() == [word]
}

proof fn gap_parts_words(left: [u8], gap: [u8], right: [u8]) {
  require gap.size > 0 and every byte in gap { byte == ' ' }
  claim (left + gap + right).word_list() == left.word_list() + right.word_list()
  decreases left.size

  whole = left + gap + right
  start = left.word_start(0)
  if start == left.size {
    blanks_are_skipped(left + gap, right)
  } else {
    end = left.word_end(start + 1)
    prove whole[end] == (left + gap)[end]
    prove whole.word_start(0) == start
    prove whole.word_end(start + 1) == end
    prove whole[end..] == left[end..] + gap + right
    gap_parts_words(left[end..], gap, right)
  }
}

proof fn blanks_are_skipped(blanks: [u8], rest: [u8]) {
  require every byte in blanks { byte.is_space() }
  claim (blanks + rest).word_list() == rest.word_list()

  whole = blanks + rest
  start = rest.word_start(0)
  prove whole.word_start(0) == blanks.size + start
  if start < rest.size {
    end = rest.word_end(start + 1)
    prove whole.word_end(blanks.size + start + 1) == blanks.size + end
    prove whole[blanks.size + end..] == rest[end..]
    prove whole[blanks.size + start..blanks.size + end] == rest[start..end]
  }
}

spec fn ended(lines: [[u8]]) -> [u8] { lines.flat_map(line => line + "\n") }

proof fn ended_lines_split(lines: [[u8]]) {
  require every line in lines { is_one_line(line) }
  claim ended(lines).line_list() == lines

  if lines.size > 0 {
    prove ended(lines) == lines[0] + "\n" + ended(lines[1..])
    prove ended(lines).find_or_end('\n') == lines[0].size
    prove ended(lines)[lines[0].size + 1..] == ended(lines[1..])
    ended_lines_split(lines[1..])
  }
}

pub proof fn first_cells_are_first_words(line: [u8], cells: [[u8]], count: Size) {
  require reads_as(line, cells) and count <= cells.size
  require every cell in cells[..count] { is_word(cell) }
  claim cells[..count].is_prefix_of(line.word_list())

  words_are_whole(cells[..count])
  prove cells == cells[..count] + cells[count..]
}

proof fn words_are_whole(words: [[u8]]) {
  require every word in words { is_word(word) }
  claim words.flat_map(word => word.word_list()) == words

  if words.size > 0 {
    word_is_whole(words[0])
    words_are_whole(words[1..])
  }
}

pub proof fn number_is_not_blank(line: Str) {
  require line.word_list().size > 0 and line.word_list()[0][0].is_digit()
  claim not line.is_blank()

  at = line.word_start(0)
  prove line[at].is_digit()
}
