// Why the plain parser finds the words that a line was made from.
part of spelling

pub proof fn spelled_words(prefix: [u8], numbers: [u8]) {
  require prefix == "" or prefix == "e"

  spec text = spelled(prefix, numbers)
  claim text.word_list() == numbers.map(number => word_for(prefix, number))
  claim text.is_empty() or text[0] == ' '
  claim not text.has('='), not text.has('\n'), not text.has('\r'), text.size <= 5 * numbers.size

  if numbers.last() is some(last) {
    earlier = numbers[..numbers.size - 1]
    word = word_for(prefix, last)
    spelled_words(prefix, earlier)
    prove text == spelled(prefix, earlier) + (" " + word)
    prove decimal(last).size <= 3
    words.join(spelled(prefix, earlier), " " + word)
  }
}

pub proof fn verdict_reads_back(verdict: [u8], target: Arrangement, degree: Int, ending: [u8]) {
  require verdict == "reachable" or verdict == "unreachable", ending == " " or ending == "\n"
  require moves_only(target.images, degree)

  spec labels = labels_of(target.images, degree)
  spec text = verdict + spelled("", labels) + ending
  claim gives_verdict(text, verdict, degree, target), text.size < 100
  claim not text.has('='), not text.has('\r')

  spelled_words("", labels)
  numbers = labels.map(label => word_for("", label))
  prove text.word_list() == [verdict] + numbers
  prove every k in 0..degree { numbers[k].parse_digits(10) == target.images[k] + 1 }
}

proof fn name_reads_back(number: u8) {
  require number > 0
  claim spells_term(word_for("e", number), entry_term(number))
}

proof fn recipe_reads_back(numbers: [u8]) {
  require not numbers.has(0)

  spec text = spelled("e", numbers) + "\n"
  claim spells_recipe(text.word_list(), numbers.map(number => entry_term(number)))
  claim not text.has('\r'), text.size <= 5 * numbers.size + 1

  spelled_words("e", numbers)
  prove text.word_list() == numbers.map(number => word_for("e", number))
  prove every number in numbers { spells_term(word_for("e", number), entry_term(number)) } by {
    name_reads_back(number)
  }
}
