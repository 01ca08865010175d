// Facts about words and lines, for the proof that a chart reads back.

// Printable ASCII, with no spaces.
pub spec fn is_word(text: [u8]) -> Bool {
  text.size > 0 and every c in text { ' ' < c <= '~' }
}

pub spec fn is_one_line(text: [u8]) -> Bool {
  every c in text { c != '\n' and c != '\r' }
}

pub proof fn only_word(word: [u8]) {
  require is_word(word)
  claim word.word_list() == [word]
}

pub proof fn first_word(word: [u8], spaces: Int, rest: [u8]) {
  require is_word(word), spaces > 0
  claim (word + repeated_byte(' ', spaces) + rest).word_list() == [word] + rest.word_list()

  text = word + repeated_byte(' ', spaces) + rest
  prove text[word.size] == ' '
  prove text.word_start(0) == 0 and text.word_end(1) == word.size
  prove text[word.size..] == repeated_byte(' ', spaces) + rest
  spaces_are_skipped(spaces, rest)
}

pub proof fn spaces_are_skipped(spaces: Int, rest: [u8]) {
  require spaces > 0
  claim (repeated_byte(' ', spaces) + rest).word_list() == rest.word_list()

  text = repeated_byte(' ', spaces) + rest
  start = rest.word_start(0)
  prove start == rest.size or text[spaces + start] == rest[start]
  prove text.word_start(0) == spaces + start
  if start < rest.size {
    end = rest.word_end(start + 1)
    prove end == rest.size or text[spaces + end] == rest[end]
    prove text.word_end(spaces + start + 1) == spaces + end
    prove text[spaces + start..spaces + end] == rest[start..end]
    prove text[spaces + end..] == rest[end..]
  }
}

pub proof fn first_column(word: [u8], width: Int, rest: [u8]) {
  require is_word(word), word.size < width
  claim (word.pad_end(width, ' ') + rest).word_list() == [word] + rest.word_list()
  claim is_one_line(word.pad_end(width, ' '))

  first_word(word, width - word.char_count(), rest)
}

pub proof fn nothing_to_trim(text: [u8]) {
  require text.size > 0, text[0] > ' ', text[text.size - 1] > ' '
  claim text.trim() == text
}

pub proof fn only_line(line: [u8]) {
  require is_one_line(line)
  claim (line + "\n").line_list() == [line]
}

pub proof fn lines_add_up(a: [u8], b: [u8]) {
  require a.size == 0 or a[a.size - 1] == '\n'
  decreases a.size
  claim (a + b).line_list() == a.line_list() + b.line_list()

  if a.size > 0 {
    end = a.find_or_end('\n')
    prove end < a.size and (a + b).find_or_end('\n') == end
    prove (a + b)[end + 1..] == a[end + 1..] + b
    lines_add_up(a[end + 1..], b)
  }
}

// A label, and whatever follows it on its line.
pub proof fn label_is_not_trimmed(label: [u8], rest: [u8]) {
  require is_word(label)
  claim (label + rest).trim().starts_with(label)

  text = label + rest
  prove text[label.size - 1] > ' '
  prove every end in label.size..=text.size { spaces_back(text, 0, end) >= label.size }
}

pub proof fn joined_words_are_one_line(words: [[u8]]) {
  require every word in words { is_one_line(word) }
  claim is_one_line(words.join(" "))

  if words.size > 1 { joined_words_are_one_line(words[..words.size - 1]) }
}

pub proof fn joined_words_read_back(words: [[u8]]) {
  require words.size > 0, every word in words { is_word(word) }

  spec text = words.join(" ")
  claim text.word_list() == words
  claim is_one_line(text) and text.size > 0 and text[text.size - 1] > ' '

  joined_words_are_one_line(words)
  only_word(words[words.size - 1])
  if words.size > 1 {
    joined_words_come_first(words[..words.size - 1], words[words.size - 1])
  }
}

proof fn joined_words_come_first(words: [[u8]], rest: [u8]) {
  require words.size > 0, every word in words { is_word(word) }
  decreases words.size
  claim (words.join(" ") + " " + rest).word_list() == words + rest.word_list()

  (others, last) = (words[..words.size - 1], words[words.size - 1])
  first_word(last, 1, rest)
  if others.size > 0 { joined_words_come_first(others, last + " " + rest) }
}
