// Why the tables and the overlapping stores spell each line.
part of verdicts

spec fn numbers_of(positions: [u8]) -> [u8] { positions.map(position => position +% 1) }

spec fn names_of(positions: [u8]) -> [u8] { spelled("e", numbers_of(positions)) }

proof fn names_join(first: [u8], second: [u8]) {
  claim names_of(first + second) == names_of(first) + names_of(second)
}

// Just the points from the tenth on have two digits, wherever they are.
proof fn images_have_one_size(target: Permutation, degree: Degree) {
  require is_permutation_of(target, degree)
  claim spelled("", labels_of(target, degree)).size == images_size(degree)

  images = target[..degree]
  (narrow, wide) = (images.filter(image => image < 9), images.filter(image => image >= 9))
  no_point_repeats(target)
  prove every at, image in images { image < degree } by { prove target[image] == target[at] }
  prove images.all_distinct(image => Int(image))
  pigeonhole_in_range(narrow, image => Int(image), 0, min(degree, 9))
  pigeonhole_in_range(wide, image => Int(image), 9, max(degree, 9))
  digits_are_counted(images)
}

proof fn digits_are_counted(images: [Point]) {
  spec wide = images.filter(image => image >= 9).size
  claim images.filter(image => image < 9).size + wide == images.size
  claim spelled("", images.map(image => u8(image + 1))).size == 2 * images.size + wide

  if images.last() is some(last) {
    earlier = images[..images.size - 1]
    digits_are_counted(earlier)
    label_is_spelled(last)
  }
}

proof fn label_is_spelled(image: Point) {
  claim spelled("", [u8(image + 1)])
    == if image >= 9 { " 1" + [units[image]] } else { " " + [units[image]] }
}

proof fn template_is_right(wide: u8) {
  claim every position in 0..8 { has_place(templates[wide], wide, position) }
}

spec fn has_place(template: [u8; 32], wide: u8, position: Int) -> Bool {
  require 0 <= position < 8

  start = 2 * position + rank(wide, position)
  template.get(start) == ' '
    and if has_bit(wide, position) {
      template.get(start + 1) == '1' and template.get(start + 2) == position
    } else {
      template.get(start + 1) == position
    }
}

proof fn template_spells(images: [Point], wide: u8, text: [u8; 32], count: Int) {
  require images.size == 8,
    0 <= count <= 8,
    every k in 0..8 { has_bit(wide, k) == (images[k] >= 9) }
  require every k, byte in templates[wide] {
    if byte < 128 {
      text[k] == if byte < 8 { units[images[byte]] } else { byte }
    }
  }

  decreases count

  spec labels = images.map(image => u8(image + 1))
  claim rank(wide, count) <= 8
    and text[..2 * count + rank(wide, count)] == spelled("", labels[..count])

  rank_counts_bits(wide)
  if count > 0 {
    last = count - 1
    template_spells(images, wide, text, last)
    template_is_right(wide)
    label_is_spelled(images[last])
  }
}

// A reachable target's recipe is ready to copy. Any other has no names.
spec fn VerdictWriter.is_ready(
  self,
  target: Permutation,
  recipe: [u8; recipe_room],
  size: u8,
) -> Bool {
  if not @certified().reaches(target) { return size == 0 }
  2 + size <= recipe_room
    and recipe[..2 + size] == " =" + names_of(@certified().chain.recipe(target))
}
