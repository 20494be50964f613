// The lines of a certificate. README.md gives the format.
import ./arrangement { Arrangement, point_count }
import ./tables { Name, Term }

pub type Statement =
  | title
  | points(Int)
  | generator(Name, Arrangement)
  | chain
  | entry(Name, Arrangement, List<Term>)
  | count(Int)
  | reachable(Arrangement, List<Term>)
  | unreachable(Arrangement)
  | end

// Why a certificate is rejected.
pub table Objection | message: Str {
  malformed         | "this isn't a line of a certificate"
  not_a_permutation | "the images don't list each point exactly once"
  out_of_order      | "this line is out of order"
  undefined_name    | "the recipe uses a name that isn't defined above it"
  wrong_recipe      | "the recipe doesn't produce these images"
  needless_entry    | "the entry moves nothing, or has the same place in the chain as another"
  incomplete_chain  | "the chain above this line lacks an entry"
  wrong_count       | "the count is wrong"
  is_reachable      | "this target is reachable"
  cut_short         | "the certificate stops before its \"end\" line"
}

// `degree` is the number from the "points" line.
pub fn parse(line: [u8], degree: Int) -> Statement {
  (left, right) = line.cut('=')
  words = left.words().list()
  if right is some(recipe) {
    return match words {
      ["entry", name, ..] =>
        :entry(parse_definition(name), parse_images(words[2..], degree), parse_recipe(recipe))
      ["reachable", ..] => :reachable(parse_images(words[1..], degree), parse_recipe(recipe))
      else => fail Objection.malformed
    }
  }

  match words {
    ["permproof", "certificate", "1"] => :title
    ["points", digits] if 1 <= parse_number(digits) <= point_count => :points(parse_number(digits))
    ["generator", name, ..] => :generator(parse_definition(name), parse_images(words[2..], degree))
    ["chain"] => :chain
    ["count", digits] => :count(parse_number(digits))
    ["unreachable", ..] => :unreachable(parse_images(words[1..], degree))
    ["end"] => :end
    else => fail Objection.malformed
  }
}

fn parse_number(word: [u8]) -> Int { word.parse_digits(10) else fail Objection.malformed }

fn parse_images(words: [[u8]], degree: Int) -> Arrangement {
  claim if succeeds {
    words.size == degree
      and every k, word in words { word.parse_digits(10) == result.images[k] + 1 }
  }

  if words.size != degree { fail Objection.not_a_permutation }
  Arrangement.from_labels(words.map(parse_number)) else fail Objection.not_a_permutation
}

// Reads "g1" or "e12". A name has just one spelling, since other checkers compare names as text.
fn parse_name(word: [u8]) -> Name {
  if word.get(1) == '0' { fail Objection.malformed }
  if word.strip_prefix("g") is some(digits) { return :generator(parse_number(digits) - 1) }
  if word.strip_prefix("e") is some(digits) { return :entry(parse_number(digits) - 1) }
  fail Objection.malformed
}

// Reads "g1:".
fn parse_definition(word: [u8]) -> Name {
  parse_name(word.strip_suffix(":") else fail Objection.malformed)
}

// Reads "g2 e1' e3'".
fn parse_recipe(text: [u8]) -> List<Term> {
  text.words().map(word => {
    inverted = word.strip_suffix("'")
    Term { name: parse_name(inverted else word), is_inverted: inverted is not none }
  })
}
