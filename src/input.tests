// The tested claim on `parse_tidy` compares each of these calls with the plain parser.
import ./samples

// A tidy line, and enough after it for the fast path.
fn tidy_text(permutation: Permutation, degree: Degree) -> List<u8> {
  line = permutation[..degree].map(image => "{image + 1}").join(" ")
  "{line}\n".repeat(lookahead.ceil_div(line.size + 1)).into_bytes()
}

test "the fast path reads tidy lines itself" (seed: u64) {
  for degree in 1..=16 {
    permutation = samples.shuffles(seed, degree, 1)[0]
    expect parse_tidy(tidy_text(permutation, degree), degree) == permutation
  }
}

test "the fast path declines a line with any one byte changed" {
  degree = each(1, 9, 10, 16)
  var text = tidy_text(samples.shuffles(1, degree, 1)[0], degree)
  for at in 0..tidy_size(degree) {
    original = text[at]
    for byte in 0..256 {
      text[at] = u8(byte)
      expect (parse_tidy(text, degree) is none) == (byte != original)
    }

    text[at] = original
  }
}

test "the fast path accepts only what the plain one does, with any two bytes swapped" {
  degree = each(1..=16)
  var text = tidy_text(samples.shuffles(2, degree, 1)[0], degree)
  for first in 0..tidy_size(degree) {
    for second in 0..first {
      text.swap(first, second)
      if parse_tidy(text, degree) is some(fast) {
        expect parse_permutation(text.lines()[0], degree) == fast
      }

      text.swap(first, second)
    }
  }
}
