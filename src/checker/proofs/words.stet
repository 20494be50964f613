// How a text's words follow from those of its parts. This module has only lemmas.

pub spec fn is_blank(byte: u8) -> Bool { byte is ' ' | '\t' | '\n' | '\r' | 12 }

pub proof fn no_words(text: [u8]) {
  require every byte in text { is_blank(byte) }
  claim text.word_list().is_empty()
}

pub proof fn one_word(text: [u8]) {
  require text.size > 0, every byte in text { not is_blank(byte) }
  claim text.word_list() == [text]
}

// A text may be cut anywhere but inside a word.
pub proof fn split_at(text: [u8], at: Int) {
  require 0 <= at <= text.size
  require at == 0 or at == text.size or is_blank(text[at - 1]) or is_blank(text[at])
  decreases at
  claim text.word_list() == text[..at].word_list() + text[at..].word_list()

  start = text.word_start(0)
  if start == text.size {
    no_words(text[..at])
    no_words(text[at..])
  } else if start >= at {
    end = text.word_end(start + 1)
    no_words(text[..at])
    first_word(text, start, end)
    first_word(text[at..], start - at, end - at)
    prove text[at..][end - at..] == text[end..],
      text[at..][start - at..end - at] == text[start..end]
  } else {
    end = text.word_end(start + 1)
    prove end <= at
    first_word(text, start, end)
    first_word(text[..at], start, end)
    split_at(text[end..], at - end)
    prove text[end..][..at - end] == text[..at][end..], text[end..][at - end..] == text[at..]
  }
}

proof fn first_word(text: [u8], start: Int, end: Int) {
  require 0 <= start < end <= text.size, end == text.size or is_blank(text[end])
  require every at in 0..end { is_blank(text[at]) == (at < start) }
  claim text.word_list() == [text[start..end]] + text[end..].word_list()

  prove text.word_start(0) == start
  prove text.word_end(start + 1) == end
}

pub proof fn join(first: [u8], second: [u8]) {
  require second.is_empty() or is_blank(second[0])
  claim (first + second).word_list() == first.word_list() + second.word_list()

  split_at(first + second, first.size)
  prove (first + second)[..first.size] == first, (first + second)[first.size..] == second
}

pub proof fn trimming_keeps_words(text: [u8]) {
  claim text.trim().word_list() == text.word_list(),
    text.trim().is_empty() == text.word_list().is_empty()

  start = spaces_from(text, 0)
  end = spaces_back(text, start, text.size)
  blanks_lead(text, 0)
  blanks_trail(text, start, text.size)
  no_words(text[..start])
  no_words(text[end..])
  split_at(text, end)
  split_at(text[..end], start)
  prove text[..end][..start] == text[..start], text[..end][start..] == text.trim()
}

proof fn blanks_lead(text: [u8], start: Int) {
  require 0 <= start <= text.size
  claim every at in start..spaces_from(text, start) { is_blank(text[at]) }
}

proof fn blanks_trail(text: [u8], start: Int, end: Int) {
  require 0 <= start <= end <= text.size
  claim every at in spaces_back(text, start, end)..end { is_blank(text[at]) }
}
