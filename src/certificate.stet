// Writes certificates. README.md gives the format.
import ./chain { Chain, Factor, max_entries }
import ./checker/checker { Checker }
import ./permutation { Degree, Permutation, identity, max_points }

// A chain that the plain checker has accepted, with the part of a certificate that describes it.
pub type Certified { pub readonly degree: Degree, pub readonly chain: Chain, head: List<u8> }

// The search for a chain isn't proved, so no answer is taken from one that hasn't been checked.
pub fn Certified.new(degree: Degree, generators: [Permutation]) -> Certified {
  chain = Chain(generators)
  head = describe(degree, generators, chain)
  var checker = Checker()
  for line in head.lines() {
    checker.read(line) catch e { panic("the chain failed its check: {e.message}") }
  }

  Certified { degree, chain, head }
}

fn describe(degree: Degree, generators: [Permutation], chain: Chain) -> List<u8> {
  var out = concat(["permproof certificate 1\npoints {degree}\n"])
  for position, generator in generators {
    out.extend("generator g{position + 1}:")
    add_images(edit out, generator, degree)
    out.push('\n')
  }

  out.extend("chain\n")
  for position, entry in chain.entries {
    out.extend("entry e{position + 1}:")
    add_images(edit out, entry.permutation, degree)
    out.extend(" =")
    for factor in entry.recipe { out.extend(factor_text(factor)) }
    out.push('\n')
  }

  out.extend("count {chain.count()}\n")
  out
}

fn factor_text(factor: Factor) -> Text {
  match factor {
    :generator(position) => " g{position + 1}"
    :entry(position) => " e{position + 1}"
    :inverse_entry(position) => " e{position + 1}'"
  }
}

fn add_images(edit out: List<u8>, permutation: Permutation, degree: Degree) {
  for image in permutation[..degree] { out.extend(" {image + 1}") }
}

// Up to eight bytes of text, which one store can write.
data Token { bytes: u64, size: u8 }

fn token(text: Str) -> Token {
  require text.size <= 8

  Token { bytes: text.bytes.load_le64_padded(), size: u8(text.size) }
}

const point_tokens = identity.map(point => token(" {point + 1}"))
const entry_tokens = List.filled_by(max_entries, position => token(factor_text(:entry(position))))

// This writes past the token's end, where the next one will go.
inline fn put(edit out: [u8], edit at: Size, next: Token) {
  out.store_le64(at, next.bytes)
  at += next.size
}

// Room for the longest line about a target, and for the last store's overhang.
const line_room = "unreachable =\n".size + max_points * " 16 e120".size + 8

const targets_per_piece = 512

// Passes the whole certificate to `add`, a piece at a time.
pub fn Certified.write<E>(self, targets: [Permutation], add: fn([u8]) fails E) {
  add(@head)
  var piece = List.filled(targets_per_piece * line_room, u8(0))
  for batch in targets.chunks(targets_per_piece) {
    size = @write_verdicts(batch, edit piece)
    add(piece[..size])
  }

  add("end\n")
}

// Writes a line for each target, and returns how many bytes they took.
fn Certified.write_verdicts(self, targets: [Permutation], edit out: [u8]) -> Size {
  var at: Size = 0
  for target in targets {
    recipe = @chain.recipe_for(target)
    verdict = if recipe is none { "unreachable" } else { "reachable" }
    out[at..at + verdict.size].copy_from(verdict)
    at += verdict.size

    for image in target[..@degree] { put(edit out, edit at, point_tokens[Int(image)]) }
    if recipe is some(found) {
      put(edit out, edit at, token(" ="))
      for position in found.entries() { put(edit out, edit at, entry_tokens[position]) }
    }

    put(edit out, edit at, token("\n"))
  }

  at
}
