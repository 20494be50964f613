// Sifts batches of targets. It skips the chain's levels that have no entries, and undoes the others
// two at a time. Each such *stride* takes one shuffle.
part proofs/sieve

import masks
import ./answers { Answers }
import ./certificate { Certified }
import ./chain { Chain, EntryPosition, listed, sifting_decides }
import ./permutation { Permutation, Point, compose, has_every_point, identity, max_points }

// A stride has a *cell* for each two places that its levels' points could have gone to.
pub const cell_count = max_points * max_points

pub const max_strides = max_points / 2

pub type Sieve {
  order: Permutation,                     // The levels that have entries, and then the others.
  undo: List<[Permutation; cell_count]>,  // By stride, and then by cell.
  pub readonly certified: ProofOnly<Certified>,
} where undo.size <= max_strides
  claim has_every_point(@order)
  claim busy(@certified.chain, @order[..2 * @undo.size]) == busy(@certified.chain, identity)
  claim every stride, inverses in @undo {
    every cell in 0..cell_count {
      inverses[cell] == inverse_for(@certified.chain, @order, stride, cell)
    }
  }

pub fn Sieve.new(certified: Certified) -> Sieve {
  claim result.certified == certified

  (order, stride_count) = plan_strides(certified.chain)
  var undo = List.filled(stride_count, [identity; cell_count])
  for stride in 0..stride_count {
    for cell in 0..cell_count {
      undo[stride][cell] = inverse_for(certified.chain, order, stride, cell)
    }
  }

  Sieve { order, undo, certified: proof_only(certified) }
}

// Returns the sieve's order, and how many strides it takes to undo the levels that have entries.
fn plan_strides(chain: Chain) -> (Permutation, Size) {
  claim has_every_point(result.0), result.1 <= max_strides
  claim busy(chain, result.0[..2 * result.1]) == busy(chain, identity)

  front = identity.filter(level => chain.has_entries(level))
  back = identity.filter(level => not chain.has_entries(level))
  var order = identity
  order[..front.size].copy_from(front)
  order[front.size..].copy_from(back)
  prove order[..] == front + back
  stride_count = front.size.ceil_div(2)
  prove every point in 0..max_points { (front + back).has(identity[point]) }
  prove order[..2 * stride_count] == front + back[..front.size % 2]
  prove busy(chain, front) == front, busy(chain, back[..front.size % 2]) == []
  (order, stride_count)
}

fn inverse_for(chain: Chain, order: Permutation, stride: Int, cell: Int) -> Permutation {
  require 0 <= stride < max_strides, 0 <= cell < cell_count

  [first, second] = places(chain, order, stride, cell)
  compose(chain.undo[Int(first.0)][Int(first.1)], chain.undo[Int(second.0)][Int(second.1)])
}

// Returns a stride's two levels, each with where the cell has its point when that level's turn
// comes.
fn places(chain: Chain, order: Permutation, stride: Int, cell: Int) -> [(Point, Point); 2] {
  require 0 <= stride < max_strides, 0 <= cell < cell_count

  (first, second) = (order[2 * stride], order[2 * stride + 1])
  second_image = chain.undo[Int(first)][cell / max_points][cell % max_points]
  [(first, Point(cell / max_points)), (second, second_image)]
}

pub fn Sieve.stride_count(self) -> Int { @undo.size }

// The positions of the entries that a cell undoes, in a recipe's order.
pub fn Sieve.entries_in(self, chain: Chain, stride: Int, cell: Int) -> [EntryPosition?; 2] {
  require 0 <= stride < max_strides, 0 <= cell < cell_count
  claim never panics

  [first, second] = places(chain, @order, stride, cell)
  [chain.entry_for(second.0, second.1), chain.entry_for(first.0, first.1)]
}

pub spec fn Sieve.undone_in(self, stride: Int, cell: Int) -> [u8] {
  require 0 <= stride < max_strides, 0 <= cell < cell_count

  entries = @entries_in(@certified.chain, stride, cell)
  listed(entries[0]) + listed(entries[1])
}

// A sift waits on each shuffle to find the next, so this many run side by side.
pub const side_by_side = 32

// Two permutations, which one instruction shuffles separately.
type Pair = [Point; 32]

const pair_count = side_by_side / 2

// The cells that some targets went through. Only one byte in sixteen is used, so that a whole pair
// can be stored at once.
pub type Trails {
  strides: [[u8; 32 * pair_count]; max_strides] = [[0; 32 * pair_count]; max_strides],
}

pub fn Trails.new() -> Trails { Trails {} }

pub inline fn Trails.cell(self, stride: Int, position: Int) -> Int {
  require 0 <= stride < max_strides, 0 <= position < side_by_side
  claim never panics

  cell_in(@strides[stride], stride, position)
}

inline fn cell_in(cells: [u8; 32 * pair_count], stride: Int, position: Int) -> Int {
  cells[max_points * position + 2 * stride + 1]
}

// The entries along a trail, from this stride on, in a recipe's order.
pub spec fn Sieve.recipe_from(self, trails: Trails, position: Int, stride: Int) -> [u8] {
  require 0 <= position < side_by_side, 0 <= stride
  decreases max_strides - stride

  if stride >= @stride_count() { return [] }
  @recipe_from(trails, position, stride + 1) + @undone_in(stride, trails.cell(stride, position))
}

// Puts each two neighboring images together in the second one's byte.
inline fn store_cells(rests: Pair, edit cells: [u8]) {
  require cells.size == 32
  claim every k in 0..16 {
    cells[2 * k + 1] == max_points * rests[2 * k] + rests[2 * k + 1]
  }

  var products = [u16(0); 16]
  for k in 0..16 {
    products[k] = (u16(rests[2 * k]) | (u16(rests[2 * k + 1]) << 8)) *% 0x1001
  }

  for k in 0..32 { cells[k] = u8.wrap(products[k / 2] >> (8 * (k % 2))) }
}

inline fn pair_of(low: Permutation, high: Permutation) -> Pair {
  claim every k in 0..32 {
    result[k] == if k < 16 { low[k] } else { high[k - 16] }
  }

  var pair: Pair = [0; 32]
  for k in 0..16 { pair[k] = low[k] }
  for k in 0..16 { pair[16 + k] = high[k] }
  pair
}

inline fn compose_pairs(first: Pair, second: Pair) -> Pair {
  claim every k in 0..32 {
    result[k] == second[first[k] + if k < 16 { 0 } else { 16 }]
  }

  var products: Pair = [0; 32]
  for k in 0..32 { products[k] = second[(k & 16) + Int(first[k] & 15)] }
  products
}

// The bits are those of the reachable targets, and each target's trail has the plain sift's recipe.
pub spec fn Sieve.has_sifted(self, targets: [Permutation], reachable: u32, trails: Trails) -> Bool {
  targets.size <= side_by_side
    and (every k in 0..side_by_side {
      has_bit(reachable, k) == (k < targets.size and @certified.reaches(targets[k]))
    })
    and every k, target in targets {
      @recipe_from(trails, k, 0) == @certified.chain.recipe(target)
    }
}

// Returns a bit for each target that's reachable.
pub fn Sieve.sift(self, targets: [Permutation], edit trails: Trails) -> u32 {
  require targets.size <= side_by_side
  claim @has_sifted(targets, result, trails)

  if targets.size == side_by_side { return @sift_full(targets, edit trails) }
  var padded = [identity; side_by_side]
  padded[..targets.size].copy_from(targets)
  low_bits(@sift_full(padded, edit trails), targets.size)
}

inline fn low_bits(bits: u32, count: Int) -> u32 {
  require 0 <= count < 32
  claim every k in 0..32 { has_bit(result, k) == (k < count and has_bit(bits, k)) } by bits

  bits & ((u32(1) << count) - 1)
}

simd fn Sieve.sift_full(self, targets: [Permutation], edit trails: Trails) -> u32 {
  require targets.size == side_by_side
  claim @has_sifted(targets, result, trails)

  // Each rest lists its images in the sieve's order, which puts a stride's two next to each other.
  orders = pair_of(@order, @order)
  var rests: [Pair; pair_count] = [[0; 32]; pair_count]
  for pair in 0..pair_count {
    proof pair_starts(self, targets, pair)
    rests[pair] = compose_pairs(orders, pair_of(targets[2 * pair], targets[2 * pair + 1]))
  }

  for stride in 0..@undo.size {
    // Each pair has what the plain sift would have left of its two targets.
    invariant every pair in 0..pair_count { rests[pair] == @pair_at(stride, targets, pair) }
    invariant every k, target in targets { @has_traced(trails, k, target, stride) }

    @take_stride(stride, proof_only(targets), edit rests, edit trails.strides[stride])
  }

  prove every k, target in targets {
    @recipe_from(trails, k, 0) == @certified.chain.recipe(target)
  } by {
    trail_has_recipe(self, trails, k, target, 0)
  }

  prove every k, target in targets {
    is_same_half(rests[k / 2], orders, k % 2) == @certified.reaches(target)
  } by {
    last_rest_decides(self, target)
    halves_compare(
      @rest_at(@undo.size, targets[2 * (k / 2)]),
      @rest_at(@undo.size, targets[2 * (k / 2) + 1]),
      @order,
    )
  }

  same_halves(rests, orders)
}

inline fn Sieve.take_stride(
  self,
  stride: Int,
  targets: ProofOnly<List<Permutation>>,
  edit rests: [Pair; pair_count],
  edit cells: [u8; 32 * pair_count],
) {
  require 0 <= stride < @undo.size
  proved require targets.size == side_by_side
  proved require every pair in 0..pair_count { rests[pair] == @pair_at(stride, targets, pair) }
  claim every pair in 0..pair_count { rests[pair] == @pair_at(stride + 1, targets, pair) }
  claim every k, target in targets { cell_in(cells, stride, k) == @cell_at(stride, target) }

  for pair in 0..pair_count {
    invariant every k in 0..2 * pair { cell_in(cells, stride, k) == @cell_at(stride, targets[k]) }

    store_cells(rests[pair], edit cells[32 * pair..][..32])
  }

  undo = @undo[stride]
  for pair in 0..pair_count {
    proof pair_advances(self, stride, targets, pair)
    inverses =
      pair_of(undo[cell_in(cells, stride, 2 * pair)], undo[cell_in(cells, stride, 2 * pair + 1)])
    rests[pair] = compose_pairs(rests[pair], inverses)
  }
}

spec fn is_same_half(pair: Pair, other: Pair, half: Int) -> Bool {
  require 0 <= half < 2

  every k in 16 * half..16 * half + 16 { pair[k] == other[k] }
}

// Returns a bit for each half of a pair that's the same as the other's.
inline fn same_halves(pairs: [Pair; pair_count], other: Pair) -> u32 {
  claim every k in 0..32 {
    has_bit(result, k) == is_same_half(pairs[k / 2], other, k % 2)
  }

  var bits: u32 = 0
  for quartet in reverse 0..pair_count / 2 {
    invariant every k in 4 * quartet..32 {
      has_bit(bits, k - 4 * quartet) == is_same_half(pairs[k / 2], other, k % 2)
    }

    bits = with_four_more(bits, pairs[2 * quartet], pairs[2 * quartet + 1], other)
  }

  bits
}

inline fn with_four_more(bits: u32, first: Pair, second: Pair, other: Pair) -> u32 {
  claim every k in 4..32 { has_bit(result, k) == has_bit(bits, k - 4) }
  claim every half in 0..2 { has_bit(result, half) == is_same_half(first, other, half) }
  claim every half in 0..2 {
    has_bit(result, 2 + half) == is_same_half(second, other, half)
  }

  low = masks.bitmask_x32(k => first[k] == other[k])
  high = masks.bitmask_x32(k => second[k] == other[k])
  proof mask_compares_halves(first, other, low)
  proof mask_compares_halves(second, other, high)
  (bits <<% 4) | u32(full_quarters((u64(high) << 32) | u64(low)))
}

// Returns a bit for each 16-bit quarter of the mask that's all ones.
inline fn full_quarters(mask: u64) -> u64 {
  claim result < 16,
    every k in 0..4 { has_bit(result, k) == (u16.wrap(mask >> (16 * k)) == 0xffff) } by bits

  carries = ((mask & 0x7fff_7fff_7fff_7fff) + 0x0001_0001_0001_0001) & mask & 0x8000_8000_8000_8000
  (carries *% 0x2000_4000_8001) >> 60  // This moves the four bits next to each other.
}

// Adds one answer for each target: whether it's reachable.
pub fn Sieve.test_batch(self, targets: [Permutation], edit answers: Answers) {
  claim answers.list() == (old answers).list() + @verdicts(targets)

  var trails = Trails()
  spec var done = 0
  for chunk in targets.chunks(side_by_side) {
    invariant 0 <= done <= targets.size
      and _rest.remaining().flat_map(later => later) == targets[done..]
    invariant answers.list() == (old answers).list() + @verdicts(targets[..done])

    reachable = @sift(chunk, edit trails)
    answers.add(reachable, chunk.size)
    spec done += chunk.size
  }
}

pub spec fn Sieve.verdicts(self, targets: [Permutation]) -> [Bool] {
  targets.map(target => @certified.reaches(target))
}
