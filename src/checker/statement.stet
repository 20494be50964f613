// The lines of a certificate. README.md gives the format.
import ./arrangement { Arrangement, point_count }
import ./lookup { Images }
import ./proofs/words { has_stray_return }
import ./tables { Name, Term }

pub type Statement =
  | title
  | points(Int)
  | generator(Name, Arrangement)
  | chain
  | entry(Name, Arrangement, List<Term>)
  | count(Int)
  | reachable(Arrangement, List<Term>)
  | unreachable(Arrangement)
  | end

pub fn Statement.target(self) -> Images? {
  if self is :reachable(target, _) | :unreachable(target) { target.images } else { none }
}

// Why a certificate is rejected.
pub table Objection | message: Str {
  malformed         | "this isn't a line of a certificate"
  stray_return      | "lines have to end with LF or CR LF, and not with CR alone"
  not_a_permutation | "the images don't list each point exactly once"
  out_of_order      | "this line is out of order"
  undefined_name    | "the recipe uses a name that isn't defined above it"
  wrong_recipe      | "the recipe doesn't produce these images"
  needless_entry    | "the entry moves nothing, or has the same place in the chain as another"
  incomplete_chain  | "the chain above this line lacks an entry"
  wrong_count       | "the count is wrong"
  is_reachable      | "this target is reachable"
  cut_short         | "the certificate stops before its \"end\" line"
}

// Each line keeps its line feed.
pub spec fn lines_in(text: [u8]) -> [[u8]] {
  decreases text.size
  claim every line in result { line.size > 0 and not line[..line.size - 1].has('\n') }

  if text.is_empty() { return [] }
  size = min(text.find_or_end('\n') + 1, text.size)
  [text[..size]] + lines_in(text[size..])
}

// What the parser makes of a line, or none if it isn't a line of a certificate.
pub spec fn meaning(line: [u8], degree: Int) -> Statement? {
  opaque

  if line.size > Size.max_items() {
    none
  } else {
    parse(line, degree) catch _ { none }
  }
}

pub spec fn meanings(lines: [[u8]], degree: Int) -> [Statement?] {
  lines.map(line => meaning(line, degree))
}

pub spec fn is_recipe(said: Statement?) -> Bool { said is some(:reachable(_, _)) }

pub spec fn is_refusal(said: Statement?) -> Bool { said is some(:unreachable(_)) }

pub spec fn spells_images(words: [[u8]], degree: Int, target: Arrangement) -> Bool {
  words.size == degree and target.has_labels(words.map(word => word.parse_digits(10) else 0))
}

spec fn spells_name(word: [u8], name: Name) -> Bool {
  word.size >= 2 and word[1] != '0' and match name {
    :generator(position) => word[0] == 'g' and word[1..].parse_digits(10) == position + 1
    :entry(position) => word[0] == 'e' and word[1..].parse_digits(10) == position + 1
  }
}

pub spec fn spells_term(word: [u8], term: Term) -> Bool {
  term.is_inverted == word.ends_with("'")
    and spells_name(word.strip_suffix("'") else word, term.name)
}

pub spec fn spells_recipe(words: [[u8]], recipe: [Term]) -> Bool {
  words.size == recipe.size and every at, term in recipe { spells_term(words[at], term) }
}

pub spec fn gives_verdict(text: [u8], verdict: [u8], degree: Int, target: Arrangement) -> Bool {
  words = text.word_list()
  words.size > 0 and words[0] == verdict and spells_images(words[1..], degree, target)
}

pub spec fn says_reachable(line: [u8], degree: Int, target: Arrangement, recipe: [Term]) -> Bool {
  line.cut('=') is (left, some(right))
    and gives_verdict(left, "reachable", degree, target)
    and spells_recipe(right.word_list(), recipe)
}

pub spec fn says_unreachable(line: [u8], degree: Int, target: Arrangement) -> Bool {
  not line.has('=') and gives_verdict(line, "unreachable", degree, target)
}

spec fn defines(text: [u8], kind: [u8], name: Name, degree: Int, images: Arrangement) -> Bool {
  words = text.word_list()
  words.size >= 2
    and words[0] == kind
    and words[1].strip_suffix(":") is some(label)
    and spells_name(label, name)
    and spells_images(words[2..], degree, images)
}

spec fn gives_number(line: [u8], kind: [u8], number: Int) -> Bool {
  line.word_list() is [first, digits] and first == kind and digits.parse_digits(10) == number
}

spec fn says(line: [u8], degree: Int, statement: Statement) -> Bool {
  match statement {
    :points(number) => gives_number(line, "points", number)
    :generator(name, images) => defines(line, "generator", name, degree, images)
    :entry(name, images, recipe) => line.cut('=') is (left, some(right))
      and defines(left, "entry", name, degree, images)
      and spells_recipe(right.word_list(), recipe)
    :count(number) => gives_number(line, "count", number)
    :reachable(target, recipe) => says_reachable(line, degree, target, recipe)
    :unreachable(target) => says_unreachable(line, degree, target)
    :title => line.word_list() is ["permproof", "certificate", "1"]
    :chain => line.word_list() is ["chain"]
    :end => line.word_list() is ["end"]
  }
}

// `degree` is the number from the "points" line.
pub fn parse(line: [u8], degree: Int) -> Statement {
  claim never panics

  // No line is misread.
  claim if succeeds { says(line, degree, result) and not has_stray_return(line) }

  // No line about a target is refused, if it's well formed.
  claim every target: Arrangement {
    every recipe: List<Term> {
      if says_reachable(line, degree, target, recipe) and not has_stray_return(line) {
        succeeds and result == :reachable(target, recipe)
      }
    }
  }

  claim every target: Arrangement {
    if says_unreachable(line, degree, target) and not has_stray_return(line) {
      succeeds and result == :unreachable(target)
    }
  }

  for at in 1..line.size {
    if line[at - 1] == '\r' and line[at] is not '\r' | '\n' { fail Objection.stray_return }
  }

  (left, right) = line.cut('=')
  words = left.words().list()
  if right is some(recipe) {
    return match words {
      ["entry", name, ..] =>
        :entry(parse_definition(name), parse_images(words[2..], degree), parse_recipe(recipe))
      ["reachable", ..] => :reachable(parse_images(words[1..], degree), parse_recipe(recipe))
      else => fail Objection.malformed
    }
  }

  match words {
    ["permproof", "certificate", "1"] => :title
    ["points", digits] if 1 <= parse_number(digits) <= point_count => :points(parse_number(digits))
    ["generator", name, ..] => :generator(parse_definition(name), parse_images(words[2..], degree))
    ["chain"] => :chain
    ["count", digits] => :count(parse_number(digits))
    ["unreachable", ..] => :unreachable(parse_images(words[1..], degree))
    ["end"] => :end
    else => fail Objection.malformed
  }
}

fn parse_number(word: [u8]) -> Int { word.parse_digits(10) else fail Objection.malformed }

fn parse_images(words: [[u8]], degree: Int) -> Arrangement {
  claim if succeeds { spells_images(words, degree, result) }
  claim every meant: Arrangement {
    if spells_images(words, degree, meant) { succeeds and result == meant }
  }

  if words.size != degree { fail Objection.not_a_permutation }
  Arrangement.from_labels(words.map(parse_number)) else fail Objection.not_a_permutation
}

// Reads "g1" or "e12". A name has just one spelling, since other checkers compare names as text.
fn parse_name(word: [u8]) -> Name {
  if word.get(1) == '0' { fail Objection.malformed }
  if word.strip_prefix("g") is some(digits) { return :generator(parse_number(digits) - 1) }
  if word.strip_prefix("e") is some(digits) { return :entry(parse_number(digits) - 1) }
  fail Objection.malformed
}

// Reads "g1:".
fn parse_definition(word: [u8]) -> Name {
  parse_name(word.strip_suffix(":") else fail Objection.malformed)
}

// Reads "g2 e1' e3'".
fn parse_recipe(text: [u8]) -> List<Term> {
  claim if succeeds { spells_recipe(text.word_list(), result) }
  claim every meant: List<Term> {
    if spells_recipe(text.word_list(), meant) { succeeds and result == meant }
  }

  text.words().map(parse_term)
}

fn parse_term(word: [u8]) -> Term {
  claim if succeeds { spells_term(word, result) }
  claim every meant: Term {
    if spells_term(word, meant) { succeeds and result == meant }
  }

  inverted = word.strip_suffix("'")
  Term { name: parse_name(inverted else word), is_inverted: inverted is not none }
}
