// Writes a certificate's lines about targets, from tables of text. Verdicts and the widths of
// numbers are unpredictable, so it branches on neither.
part proofs/verdicts

import masks
import ./certificate { Certified, factor_text }
import ./chain { EntryPosition, listed, sifting_decides, terms_for }
import ./checker/arrangement { no_point_repeats, with_images }
import ./checker/lookup { entry_term }
import ./checker/proofs/packing { rank, rank_counts_bits }
import ./checker/spelling { labels_of, reachable_line, spelled, unreachable_line }
import ./checker/statement { meaning }
import ./checker/target_checker { is_true_verdict }
import ./output { Output }
import ./permutation { Degree, Permutation, Point, is_permutation_of, max_points }
import ./sieve { Sieve, Trails, cell_count, max_strides, side_by_side }

pub spec fn verdict_line(certified: Certified, target: Permutation) -> [u8] {
  opaque

  labels = labels_of(target, certified.degree)
  if certified.reaches(target) {
    reachable_line(labels, numbers_of(certified.chain.recipe(target)))
  } else {
    unreachable_line(labels)
  }
}

// The checker reads that line as being about the same target, and finds it true. So any recipe on
// it, replayed by the checker, produces the target exactly.
pub proof fn checker_confirms_line(certified: Certified, target: Permutation) {
  require is_permutation_of(target, certified.degree)

  spec said = meaning(verdict_line(certified, target), certified.degree)
  claim said is some(:reachable(named, _) | :unreachable(named)) and named.images == target
  claim is_true_verdict(certified.checked, said)

  recipe = certified.chain.recipe(target)
  sifting_decides(certified.chain, certified.checked, target)
  spelling.unreachable_reads_back(with_images(target), certified.degree)
  spelling.reachable_reads_back(with_images(target), certified.degree, numbers_of(recipe))
  prove numbers_of(recipe).map(number => entry_term(number)) == terms_for(recipe)
}

spec fn VerdictWriter.certified(self) -> Certified { @sieve.certified }

spec fn VerdictWriter.lines_for(self, targets: [Permutation]) -> [u8] {
  targets.flat_map(target => verdict_line(@certified(), target))
}

spec fn VerdictWriter.can_write(self, targets: [Permutation]) -> Bool {
  every target in targets { is_permutation_of(target, @degree) }
}

type NamesSize = u8 where it <= 10

pub type VerdictWriter {
  degree: Degree,
  sieve: Sieve,

  // By stride and then by cell: the names of up to two entries, which one store can write.
  names: [[[u8; 16]; cell_count]; max_strides],
  name_sizes: [[NamesSize; cell_count]; max_strides],
}
  claim @degree == @sieve.certified.degree
  claim every stride in 0..@sieve.stride_count() {
    every cell in 0..cell_count {
      @names[stride][cell][..@name_sizes[stride][cell]] == names_of(@sieve.undone_in(stride, cell))
    }
  }

pub fn VerdictWriter.new(certified: Certified) -> VerdictWriter {
  claim result.certified() == certified

  sieve = Sieve(certified)
  var names = [[[u8(0); 16]; cell_count]; max_strides]
  var name_sizes = [[NamesSize(0); cell_count]; max_strides]
  for stride in 0..sieve.stride_count() {
    for cell in 0..cell_count {
      (names[stride][cell], name_sizes[stride][cell]) =
        name_entries(sieve.entries_in(certified.chain, stride, cell))
    }
  }

  VerdictWriter { degree: certified.degree, sieve, names, name_sizes }
}

fn name_entries(entries: [EntryPosition?; 2]) -> ([u8; 16], NamesSize) {
  claim result.0[..result.1] == names_of(listed(entries[0]) + listed(entries[1]))

  text = name_entry(entries[0]) + name_entry(entries[1])
  var padded = [u8(0); 16]
  padded[..text.size].copy_from(text)
  (padded, NamesSize(text.size))
}

fn name_entry(entry: EntryPosition?) -> Text {
  claim result.bytes == names_of(listed(entry))

  if entry is some(position) { factor_text(:entry(position)) } else { "" }
}

// Room for the longest line, and for the last store's overhang.
const line_room = "unreachable =\n".size + max_points * " 16 e120".size + 16

// Adds a line for each target.
pub fn VerdictWriter.write(self, targets: [Permutation], edit output: Output) {
  claim if @can_write(targets) { output.bytes() == (old output).bytes() + @lines_for(targets) }

  output.write(targets.size * line_room, (edit out) => @write_lines(targets, edit out))
}

// Returns how many bytes the lines took.
simd fn VerdictWriter.write_lines(self, targets: [Permutation], edit out: [u8]) -> Size {
  claim if @can_write(targets) { result <= out.size and out[..result] == @lines_for(targets) }

  var trails = Trails(), recipes = [[u8(0); recipe_room]; side_by_side], at: Size = 0
  spec var done = 0
  for chunk in targets.chunks(side_by_side) {
    invariant 0 <= done <= targets.size
      and _rest.remaining().flat_map(later => later) == targets[done..]
    invariant if @can_write(targets) { at <= out.size and out[..at] == @lines_for(targets[..done]) }

    reachable = @sieve.sift(chunk, edit trails)
    names_sizes = @write_recipes(proof_only(chunk), reachable, trails, edit recipes)
    for k, target in chunk {
      invariant if @can_write(targets) {
        at <= out.size and out[..at] == @lines_for(targets[..done + k])
      }

      size = @write_line(
        target,
        Int((~reachable >> k) & 1),
        recipes[k],
        names_sizes[k],
        edit out[at..][..line_room],
      )
      at += size
    }

    spec done += chunk.size
  }

  at
}

// The images of every permutation take this many bytes.
inline fn images_size(degree: Degree) -> Int { 2 * degree + max(degree - 9, 0) }

// Returns the line's size. `refusals` is 1 for an unreachable target, which gets a stale recipe
// that its line feed cuts off, and 0 for a reachable one.
inline fn VerdictWriter.write_line(
  self,
  target: Permutation,
  refusals: Int,
  recipe: [u8; recipe_room],
  names_size: u8,
  edit line: [u8],
) -> Size {
  require line.size == line_room, 0 <= refusals <= 1
  proved require (refusals == 0) == @certified().reaches(target),
    @is_ready(target, recipe, names_size)
  claim result <= line.size
  claim if is_permutation_of(target, @degree) {
    line[..result] == verdict_line(@certified(), target)
  }

  images_end = "reachable".size + images_size(@degree)
  line.store_le16(0, "un".bytes.load_le16(0))
  edit rest = line["un".size * refusals..]
  rest[.."reachable".size].copy_from("reachable")
  write_images(target, edit rest["reachable".size..][..64])
  proof if is_permutation_of(target, @degree) { images_have_one_size(target, @degree) }

  rest[images_end..][..recipe_room].copy_from(recipe)
  size = "unreachable\n".size + images_size(@degree) + names_size  // " =" is as long as "un".
  line[size - 1] = '\n'
  size
}

// A recipe needs 88 bytes: two for " =", ten for each of seven strides, and sixteen for the last
// stride's store. That's rounded up to three 32-byte vectors, since it's always copied whole.
const recipe_room = 96

// Writes each reachable target's recipe, and returns the sizes of their names.
inline fn VerdictWriter.write_recipes(
  self,
  targets: ProofOnly<List<Permutation>>,
  reachable: u32,
  trails: Trails,
  edit recipes: [[u8; recipe_room]; side_by_side],
) -> [u8; side_by_side] {
  proved require @sieve.has_sifted(targets, reachable, trails)
  claim every k, target in targets { @is_ready(target, recipes[k], result[k]) }

  var waiting = u64(reachable), sizes = [u8(0); side_by_side]
  while waiting != 0 {
    invariant every k in 0..64 {
      if has_bit(waiting, k) { has_bit(reachable, k) }
    }

    invariant every k, target in targets {
      has_bit(waiting, k) or @is_ready(target, recipes[k], sizes[k])
    }

    position = masks.first_set_bit(waiting)
    sizes[position] = @write_recipe(trails, position, edit recipes[position])
    waiting = masks.clear_first_set_bit(waiting)
  }

  sizes
}

// Writes the recipe that the sift at this position found, and returns the size of its names.
inline fn VerdictWriter.write_recipe(
  self,
  trails: Trails,
  position: Int,
  edit out: [u8; recipe_room],
) -> u8 {
  require 0 <= position < side_by_side
  claim 2 + result <= recipe_room
    and out[..2 + result] == " =" + names_of(@sieve.recipe_from(trails, position, 0))

  out[..2].copy_from(" =")
  var size = 0
  for stride in reverse 0..max_strides {
    // Each stride adds at most ten bytes, so every store fits.
    invariant 0 <= size <= 10 * (max_strides - stride)
    invariant out[..2 + size] == " =" + names_of(@sieve.recipe_from(trails, position, stride))

    if stride < @sieve.stride_count() {
      cell = trails.cell(stride, position)
      spec before = out[..2 + size]
      out[2 + size..][..16].copy_from(@names[stride][cell])
      size += @name_sizes[stride][cell]
      prove out[..2 + size] == before + @names[stride][cell][..@name_sizes[stride][cell]]
      proof names_join(
        @sieve.recipe_from(trails, position, stride + 1),
        @sieve.undone_in(stride, cell),
      )
    }
  }

  u8(size)
}

// The last digit of each point's number.
const units: [u8; 16] = [
  '1', '2', '3', '4', '5', '6', '7', '8', '9', '0', '1', '2', '3', '4', '5', '6',
]

// The text of eight numbers, for each choice of which have two digits. In place of each one's last
// digit, it has that number's position.
const templates = List.filled_by(256, wide => {
  var template = [u8(0); 32], size = 0
  for position in 0..8 {
    start = if (wide >> position) & 1 == 1 { " 1" } else { " " }
    template[size..][..start.size].copy_from(start)
    template[size + start.size] = u8(position)
    size += start.size + 1
  }

  template
})

inline fn write_images(target: Permutation, edit out: [u8]) {
  require out.size == 64
  spec labels = labels_of(target, 16)
  claim spelled("", labels).is_prefix_of(out)

  var digits = [u8(0); 16], at = 0
  for k in 0..16 { digits[k] = units[Int(target[k])] }
  wide = masks.bitmask_x16(k => i8(target[k]) > 8)
  for half in 0..2 {
    invariant out[..at] == spelled("", labels[..8 * half])

    mask = u8.wrap(wide >> (8 * half))
    var eight = [u8(0); 16]
    for k in 0..16 { eight[k] = digits[8 * half + k % 8] }
    text = fill_template(mask, eight)
    spec images = target[8 * half..][..8]
    proof template_spells(images, mask, text, 8)
    for k in 0..32 { out[at + k] = text[k] }
    at += 16 + mask.count_ones()
    prove labels[..8 * half + 8] == labels[..8 * half] + images.map(image => u8(image + 1))[..8]
  }
}

inline fn fill_template(wide: u8, digits: [u8; 16]) -> [u8; 32] {
  claim every k, byte in templates[wide] {
    if byte < 128 {
      result[k] == if byte < 8 { digits[byte] } else { byte }
    }
  }

  var template = [u8(0); 32], text = [u8(0); 32]
  for k in 0..32 { template[k] = templates[Int(wide)][k] }
  for k in 0..32 {
    text[k] = if i8.wrap(template[k]) < 8 { digits[Int(template[k] & 15)] } else { template[k] }
  }

  text
}
