// Why the scanner's last pass accepts only permutations.
part of scanner

// Each bit that's set in a lane stands for a point that the lane's permutation has.
spec fn are_sightings(seen: [u8; block_size], points: [Point; block_size]) -> Bool {
  every k in 0..block_size {
    every bit in 0..8 {
      if has_bit(seen[k], bit) { is_sighted(points, k / 8, bit) }
    }
  }
}

spec fn is_sighted(points: [Point; block_size], half: Int, bit: Int) -> Bool {
  require 0 <= half < 8

  any lane in 0..block_size {
    lane / 16 == half / 2 and points[lane] == 8 * (half % 2) + bit
  }
}

proof fn bits_name_points(first: Point, second: Point, bit: Int) {
  require 0 <= bit < 8
  claim has_bit(low_bits[first] | low_bits[second], bit) == (first == bit or second == bit)
  claim has_bit(high_bits[first] | high_bits[second], bit)
    == (first == 8 + bit or second == 8 + bit)
}

proof fn full_sets_have_every_point(
  seen: [u8; block_size],
  points: [Point; block_size],
  line: Int,
  target: Permutation,
) {
  require are_sightings(seen, points), 0 <= line < per_block
  require seen[16 * line] == 255, seen[16 * line + 8] == 255
  require every k in 0..16 { target[k] == points[16 * line + k] }
  claim has_every_point(target)

  prove every point in 0..max_points { target.has(u8(point)) } by {
    prove has_bit(seen[16 * line + 8 * (point / 8)], point % 8)
  }
}

// What point k's image is, if a line's numbers begin at `start`.
spec fn image_from(numbers: [u8], start: Int, degree: Int, k: Int) -> Int {
  if k >= degree { return k }
  Int(numbers.get(start + k) else 0) - if k == 0 { line_mark + 1 } else { 1 }
}

spec fn is_cut_from(numbers: [u8], start: Int, degree: Int, target: Permutation) -> Bool {
  has_every_point(target)
    and every k in 0..max_points { target[k] == image_from(numbers, start, degree, k) }
}

spec fn Doubts.are_none(self) -> Bool {
  every k in 0..block_size { @highest[k] < max_points and @always_seen[k] == 255 }
}

spec fn Lanes.suit(self, degree: Int) -> Bool {
  every k in 0..block_size {
    point = k % max_points
    @lowest[k] == (if point == 0 { line_mark + 1 } else { 1 })
      and @listed[k] == (if point < degree { 255 } else { 0 })
      and @fixed[k] == if point < degree { 0 } else { point }
  }
}

proof fn lane_has_image(
  lanes: Lanes,
  numbers: [u8],
  start: Int,
  degree: Int,
  lane: Int,
  point: Int,
  label: u8,
  image: Point,
) {
  require lanes.suit(degree), 0 <= lane < block_size, lane % max_points == point
  require numbers.get(start + point) == label, lanes.image(lane, label) == image
  claim image == image_from(numbers, start, degree, point)

  if point < degree { prove lanes.listed[lane] == 255 and lanes.fixed[lane] == 0 }
}
