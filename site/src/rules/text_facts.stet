// Facts about words and lines, for the proof that a chart reads back.

// Printable ASCII, with no spaces.
pub spec fn is_word(text: [u8]) -> Bool {
  text.size > 0 and every c in text { ' ' < c <= '~' }
}

pub spec fn is_one_line(text: [u8]) -> Bool {
  every c in text { c != '\n' and c != '\r' }
}

pub proof fn only_word(word: [u8]) {
  require is_word(word)
  claim word.word_list() == [word]
}

pub proof fn first_word(word: [u8], spaces: Int, rest: [u8]) {
  require is_word(word), spaces > 0
  claim (word + repeated_byte(' ', spaces) + rest).word_list() == [word] + rest.word_list()
}

pub proof fn spaces_are_skipped(spaces: Int, rest: [u8]) {
  require spaces > 0
  claim (repeated_byte(' ', spaces) + rest).word_list() == rest.word_list()
}

pub proof fn first_column(word: [u8], width: Int, rest: [u8]) {
  require is_word(word), word.size < width
  claim (word.pad_end(width, ' ') + rest).word_list() == [word] + rest.word_list()
  claim is_one_line(word.pad_end(width, ' '))
}

pub proof fn nothing_to_trim(text: [u8]) {
  require text.size > 0, text[0] > ' ', text[text.size - 1] > ' '
  claim text.trim() == text
}

pub proof fn only_line(line: [u8]) {
  require is_one_line(line)
  claim (line + "\n").line_list() == [line]
}

pub proof fn joined_words_read_back(words: [[u8]]) {
  require words.size > 0, every word in words { is_word(word) }

  spec text = words.join(" ")
  claim text.word_list() == words
  claim is_one_line(text) and text.size > 0 and text[text.size - 1] > ' '

  only_word(words[words.size - 1])
}
