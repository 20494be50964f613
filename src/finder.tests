import ./samples { SmallDegree }

type Limit = Int where 1 <= it <= 200

test "each line is of the model's kind" (seed: u64, degree: SmallDegree, limit: Limit) {
  generators = samples.generators(seed, degree)
  (reachable, near) = (samples.search(generators), samples.near_words(generators, limit))
  finder = Finder(degree, generators, limit, 16)
  for target in samples.mixed(seed, degree, generators, 60) {
    line = finder.answer_line(target).utf8_lossy()
    if near.get(target) is some(word) {
      expect line == "shortest {word.words().count()}:{word}\n"
    } else if reachable.has(target) {
      (start, some(word)) = line.cut(':') else panic("the line has no word")
      expect start == "word {word.words().count()}"
      expect samples.replay(generators, word) == target
    } else {
      expect line == "unreachable\n"
    }
  }
}
