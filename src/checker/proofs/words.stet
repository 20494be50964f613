// How a text's words follow from those of its parts. This module is only for claims and proofs.

pub spec fn is_blank(byte: u8) -> Bool { byte is ' ' | '\t' | '\n' | '\r' | 12 }

// A carriage return is *stray* if its line goes on after it. Programs disagree on whether that
// starts a new line, so such a text has two meanings.
pub spec fn has_stray_return(text: [u8]) -> Bool {
  any at in 0..text.size - 1 { text[at] == '\r' and text[at + 1] is not '\r' | '\n' }
}

// A text may be cut anywhere but inside a word.
pub proof fn split_at(text: [u8], at: Int) {
  require 0 <= at <= text.size
  require at == 0 or at == text.size or is_blank(text[at - 1]) or is_blank(text[at])
  decreases at
  claim text.word_list() == text[..at].word_list() + text[at..].word_list()

  start = text.word_start(0)
  if start < at {
    end = text.word_end(start + 1)
    split_at(text[end..], at - end)
  }
}

pub proof fn join(first: [u8], second: [u8]) {
  require second.is_empty() or is_blank(second[0])
  claim (first + second).word_list() == first.word_list() + second.word_list()
}

pub proof fn trimming_keeps_words(text: [u8]) {
  claim text.trim().word_list() == text.word_list(),
    text.trim().is_empty() == text.word_list().is_empty()

  start = spaces_from(text, 0)
  end = spaces_back(text, start, text.size)
  split_at(text, end)
}
