// Writes a certificate's lines about targets, from tables of text. Verdicts and the widths of
// numbers are unpredictable, so it branches on neither.
import masks
import ./certificate { Certified, factor_text, plain_verdicts }
import ./chain { Chain }
import ./output { Output }
import ./permutation { Degree, Permutation, max_points }
import ./sieve { Sieve, Trails, cell_count, max_steps, side_by_side }

type NamesSize = u8 where it <= 10

pub type VerdictWriter {
  chain: Chain,
  degree: Degree,
  sieve: Sieve,

  // By step and then by cell: the names of up to two entries, which one store can write.
  names: [[[u8; 16]; cell_count]; max_steps] = [[[0; 16]; cell_count]; max_steps],
  name_sizes: [[NamesSize; cell_count]; max_steps] = [[0; cell_count]; max_steps],
}

pub fn VerdictWriter.new(group: Certified) -> VerdictWriter {
  (chain, degree) = (group.chain, group.degree)
  var writer = VerdictWriter { chain, degree, sieve: Sieve(group) }
  names = List.filled_by(chain.entries.size, position => factor_text(:entry(position)))
  for step in 0..writer.sieve.step_count() {
    for cell in 0..cell_count {
      var size = 0
      entries = writer.sieve.entries_in(chain, step, cell)
      for entry in entries {
        position = entry else continue
        writer.names[step][cell][size..][..names[position].size].copy_from(names[position])
        size += names[position].size
      }

      writer.name_sizes[step][cell] = NamesSize(size)
    }
  }

  writer
}

// Room for the longest line, and for the last store's overhang.
const line_room = "unreachable =\n".size + max_points * " 16 e120".size + 16

// Adds a line for each target.
pub fn VerdictWriter.write(self, targets: [Permutation], edit output: Output) {
  output.write(targets.size * line_room, (edit out) => @write_lines(targets, edit out))
}

// Returns how many bytes the lines took.
simd fn VerdictWriter.write_lines(self, targets: [Permutation], edit out: [u8]) -> Size {
  tested claim out[..result] == plain_verdicts(@chain, @degree, targets)

  images_size = 2 * @degree + max(@degree - 9, 0)
  bare_size = "unreachable\n".size + images_size  // Either kind of line, without any names.
  var trails = Trails(), recipes = [[u8(0); recipe_room]; side_by_side], at: Size = 0
  for group in targets.chunks(side_by_side) {
    reachable = @sieve.sift(group, edit trails)
    var waiting = u64(reachable), names_sizes = [u8(0); side_by_side]
    while waiting != 0 {
      k = masks.first_set_bit(waiting)
      names_sizes[k] = @write_recipe(trails, k, edit recipes[k])
      waiting = masks.clear_first_set_bit(waiting)
    }

    // An unreachable target gets a stale recipe, which its line feed cuts off.
    for k, target in group {
      edit line = out[at..][..line_room]
      start = "un".size * Int((~reachable >> k) & 1)
      line.store_le16(0, "un".bytes.load_le16(0))
      edit rest = line[start..]
      rest[.."reachable".size].copy_from("reachable")
      write_images(target, edit rest["reachable".size..][..64])
      rest["reachable".size + images_size..][..recipe_room].copy_from(recipes[k])
      size = bare_size + names_sizes[k]
      line[size - 1] = '\n'
      at += size
    }
  }

  at
}

const recipe_room = 96

// Writes the recipe that the sift at this position found, and returns the size of its names.
inline fn VerdictWriter.write_recipe(
  self,
  trails: Trails,
  position: Int,
  edit out: [u8; recipe_room],
) -> u8 {
  out[..2].copy_from(" =")
  var size = 0
  for step in reverse 0..max_steps {
    // Each step adds at most ten bytes, so every store fits.
    invariant 0 <= size <= 10 * (max_steps - step)

    if step < @sieve.step_count() {
      cell = trails.cell(step, position)
      out[2 + size..][..16].copy_from(@names[step][cell])
      size += @name_sizes[step][cell]
    }
  }

  u8(size)
}

// The last digit of each point's number.
const units: [u8; 16] = [
  '1', '2', '3', '4', '5', '6', '7', '8', '9', '0', '1', '2', '3', '4', '5', '6',
]

// The text of eight numbers, for each choice of which have two digits. In place of each one's last
// digit, it has that number's position.
const templates = List.filled_by(256, wide => {
  var template = [u8(0); 32], size = 0
  for position in 0..8 {
    start = if (wide >> position) & 1 == 1 { " 1" } else { " " }
    template[size..][..start.size].copy_from(start)
    template[size + start.size] = u8(position)
    size += start.size + 1
  }

  template
})

inline fn write_images(target: Permutation, edit out: [u8]) {
  require out.size == 64

  var digits = [u8(0); 16], at = 0
  for k in 0..16 { digits[k] = units[Int(target[k])] }
  wide = masks.bitmask_x16(k => i8(target[k]) > 8)
  for half in 0..2 {
    mask = u8.wrap(wide >> (8 * half))
    var template = [u8(0); 32], eight = [u8(0); 16], text = [u8(0); 32]
    for k in 0..32 { template[k] = templates[Int(mask)][k] }
    for k in 0..16 { eight[k] = digits[8 * half + k % 8] }
    for k in 0..32 {
      text[k] = if i8.wrap(template[k]) < 8 { eight[Int(template[k] & 15)] } else { template[k] }
    }

    for k in 0..32 { out[at + k] = text[k] }
    at += 16 + mask.count_ones()
  }
}
