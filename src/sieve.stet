// Sifts batches of targets. It skips the chain's levels that have no entries, and undoes the others
// two at a time, with one shuffle.
import masks
import ./answers { Answers }
import ./chain { Chain }
import ./permutation { Permutation, Point, compose, identity, max_points }

// A step has a *cell* for each two places that its levels' points could have gone to.
pub const cell_count = max_points * max_points

pub const max_steps = max_points / 2

pub type Sieve {
  order: Permutation,                     // The levels that have entries, and then the others.
  undo: List<[Permutation; cell_count]>,  // By step, and then by cell.
} where undo.size <= max_steps

pub fn Sieve.new(chain: Chain) -> Sieve {
  var order = identity
  order.sort_by(level => chain.orbit_size(level) == 1)
  step_count = identity.count(level => chain.orbit_size(level) > 1).ceil_div(2)
  undo = List.filled_by(step_count, step => {
    var inverses = [identity; cell_count]
    for cell in 0..cell_count {
      for (level, image) in places(chain, order, step, cell) {
        inverses[cell] = compose(inverses[cell], chain.undo[Int(level)][Int(image)])
      }
    }

    inverses
  })

  Sieve { order, undo }
}

// Returns a step's two levels, each with where the cell has its point when that level's turn comes.
fn places(chain: Chain, order: Permutation, step: Int, cell: Int) -> [(Point, Point); 2] {
  (first, second) = (order[2 * step], order[2 * step + 1])
  second_image = chain.undo[Int(first)][cell / max_points][cell % max_points]
  [(first, Point(cell / max_points)), (second, second_image)]
}

pub fn Sieve.step_count(self) -> Int { @undo.size }

// The positions of the entries that a cell undoes, in a recipe's order.
pub fn Sieve.entries_in(self, chain: Chain, step: Int, cell: Int) -> [u8?; 2] {
  [first, second] = places(chain, @order, step, cell)
  [chain.entry_for(second.0, second.1), chain.entry_for(first.0, first.1)]
}

// A sift waits on each shuffle to find the next, so this many run side by side.
pub const side_by_side = 32

// Two permutations, which one instruction shuffles separately.
type Row = [Point; 32]

const row_count = side_by_side / 2

// The cells that some targets went through. Only one byte in sixteen is used, so that a whole row
// can be stored at once.
pub type Trails { steps: [[u8; 32 * row_count]; max_steps] = [[0; 32 * row_count]; max_steps] }

pub fn Trails.new() -> Trails { Trails {} }

pub inline fn Trails.cell(self, step: Int, position: Int) -> Int {
  @steps[step][max_points * position + 2 * step + 1]
}

// Puts each two neighboring images together in the second one's byte.
inline fn store_cells(rests: Row, edit cells: [u8]) {
  var products = [u16(0); 16]
  for k in 0..16 {
    products[k] = (u16(rests[2 * k]) | (u16(rests[2 * k + 1]) << 8)) *% 0x1001
  }

  for k in 0..32 { cells[k] = u8.wrap(products[k / 2] >> (8 * (k % 2))) }
}

inline fn row_of(low: Permutation, high: Permutation) -> Row {
  var row: Row = [0; 32]
  for k in 0..16 { row[k] = low[k] }
  for k in 0..16 { row[16 + k] = high[k] }
  row
}

inline fn compose_rows(first: Row, second: Row) -> Row {
  var products: Row = [0; 32]
  for k in 0..32 { products[k] = second[(k & 16) + Int(first[k] & 15)] }
  products
}

// Returns a bit for each target that's reachable.
pub fn Sieve.sift(self, targets: [Permutation], edit trails: Trails) -> u32 {
  require targets.size <= side_by_side

  if targets.size == side_by_side { return @sift_full(targets, edit trails) }
  var padded = [identity; side_by_side]
  padded[..targets.size].copy_from(targets)
  @sift_full(padded, edit trails) & ((u32(1) << targets.size) - 1)
}

simd fn Sieve.sift_full(self, targets: [Permutation], edit trails: Trails) -> u32 {
  require targets.size == side_by_side

  // Each rest lists its images in the sieve's order, which puts a step's two next to each other.
  orders = row_of(@order, @order)
  var rests: [Row; row_count] = [[0; 32]; row_count]
  for row in 0..row_count {
    rests[row] = compose_rows(orders, row_of(targets[2 * row], targets[2 * row + 1]))
  }

  for step, undo in @undo {
    edit cells = trails.steps[step]
    for row in 0..row_count { store_cells(rests[row], edit cells[32 * row..][..32]) }
    for row in 0..row_count {
      inverses = row_of(undo[trails.cell(step, 2 * row)], undo[trails.cell(step, 2 * row + 1)])
      rests[row] = compose_rows(rests[row], inverses)
    }
  }

  var reachable: u32 = 0
  for row in reverse 0..row_count / 2 {
    low = masks.bitmask_x32(k => rests[2 * row][k] == orders[k])
    high = masks.bitmask_x32(k => rests[2 * row + 1][k] == orders[k])
    reachable = (reachable <<% 4) | u32(full_quarters((u64(high) << 32) | u64(low)))
  }

  reachable
}

// Returns a bit for each 16-bit quarter of the word that's all ones.
inline fn full_quarters(word: u64) -> u64 {
  carries = ((word & 0x7fff_7fff_7fff_7fff) + 0x0001_0001_0001_0001) & word & 0x8000_8000_8000_8000
  (carries *% 0x2000_4000_8001) >> 60  // This moves the four bits next to each other.
}

// Adds one answer for each target: whether it's reachable.
pub fn Sieve.test_batch(self, targets: [Permutation], edit answers: Answers) {
  var trails = Trails()
  for group in targets.chunks(side_by_side) { answers.add(@sift(group, edit trails), group.size) }
}
