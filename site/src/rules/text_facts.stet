// Facts about words and lines, for the proof that a chart reads back.

// Printable ASCII, with no spaces.
pub spec fn is_word(text: [u8]) -> Bool {
  text.size > 0 and every c in text { ' ' < c <= '~' }
}

pub spec fn is_one_line(text: [u8]) -> Bool {
  every c in text { c != '\n' and c != '\r' }
}

pub proof fn only_word(word: [u8]) {
  require is_word(word)
  claim word.word_list() == [word]
}

pub proof fn first_word(word: [u8], spaces: Int, rest: [u8]) {
  require is_word(word), spaces > 0
  claim (word + repeated_byte(' ', spaces) + rest).word_list() == [word] + rest.word_list()

  text = word + repeated_byte(' ', spaces) + rest
  prove text[word.size] == ' '
  prove text.word_start(0) == 0 and text.word_end(1) == word.size
  prove text[word.size..] == repeated_byte(' ', spaces) + rest
  spaces_are_skipped(spaces, rest)
}

pub proof fn spaces_are_skipped(spaces: Int, rest: [u8]) {
  require spaces > 0
  claim (repeated_byte(' ', spaces) + rest).word_list() == rest.word_list()

  text = repeated_byte(' ', spaces) + rest
  start = rest.word_start(0)
  prove start == rest.size or text[spaces + start] == rest[start]
  prove text.word_start(0) == spaces + start
  if start < rest.size {
    end = rest.word_end(start + 1)
    prove end == rest.size or text[spaces + end] == rest[end]
    prove text.word_end(spaces + start + 1) == spaces + end
    prove text[spaces + start..spaces + end] == rest[start..end]
    prove text[spaces + end..] == rest[end..]
  }
}

pub proof fn first_column(word: [u8], width: Int, rest: [u8]) {
  require is_word(word), word.size < width
  claim (word.pad_end(width, ' ') + rest).word_list() == [word] + rest.word_list()
  claim is_one_line(word.pad_end(width, ' '))

  first_word(word, width - word.char_count(), rest)
}

pub proof fn nothing_to_trim(text: [u8]) {
  require text.size > 0, text[0] > ' ', text[text.size - 1] > ' '
  claim text.trim() == text
}

pub proof fn only_line(line: [u8]) {
  require is_one_line(line)
  claim (line + "\n").line_list() == [line]
}
