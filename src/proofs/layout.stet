// Lemmas about splitting text into words and lines.
part of layout

pub proof fn word_is_whole(word: [u8]) {
  require is_word(word)
  claim word.word_list() == [word]
}

pub proof fn word_comes_first(word: [u8], rest: [u8]) {
  require is_word(word) and (rest.size == 0 or rest[0] == ' ')
  claim (word + rest).word_list() == [word] + rest.word_list()
  claim (" " + word + rest).word_list() == [word] + rest.word_list()
}

spec fn ended(lines: [[u8]]) -> [u8] { lines.flat_map(line => line + "\n") }

proof fn ended_lines_split(lines: [[u8]]) {
  require every line in lines { is_one_line(line) }
  claim ended(lines).line_list() == lines

  if lines.size > 0 {
    prove ended(lines) == lines[0] + "\n" + ended(lines[1..])
    ended_lines_split(lines[1..])
  }
}

pub proof fn first_entries_are_first_words(line: [u8], entries: [[u8]], count: Size) {
  require reads_as(line, entries) and count <= entries.size
  require every entry in entries[..count] { is_word(entry) }
  claim entries[..count].is_prefix_of(line.word_list())

  words_are_whole(entries[..count])
}

pub proof fn last_entry_has_other_words(line: [u8], entries: [[u8]]) {
  require reads_as(line, entries) and entries.size > 0
  require every entry in entries[..entries.size - 1] { is_word(entry) }
  claim line.word_list() == entries[..entries.size - 1] + entries[entries.size - 1].word_list()

  words_are_whole(entries[..entries.size - 1])
}

proof fn words_are_whole(words: [[u8]]) {
  require every word in words { is_word(word) }
  claim words.flat_map(word => word.word_list()) == words

  if words.size > 0 { words_are_whole(words[1..]) }
}

pub proof fn number_is_not_blank(line: Str) {
  require line.word_list().size > 0 and line.word_list()[0][0].is_digit()
  claim not line.is_blank()

  at = line.word_start(0)
  prove line[at].is_digit()
}
