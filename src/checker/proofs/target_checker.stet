// Why a batch that passes has only lines that would pass alone.
part of target_checker

proof fn line_is_confirmed(checker: TargetChecker, tidy: TidyLines, line: [u8], target: Images) {
  spec (lookup, degree) = (checker.lookup, checker.degree)
  spec said = meaning(line, degree)
  spec is_confirmed = checker.confirms(line) and targets_in([said]) == [target]

  require passes(lookup, tidy), tidy.holds(line, degree, target)

  claim is_confirmed, is_recipe(said) == (line.first() == 'r')

  prove every at, listed in tidy.reachable {
    if listed == target and calls_reachable(line, degree, target, tidy.recipes[at]) {
      is_confirmed and is_recipe(said) and line.first() == 'r'
    }
  } by {
    tables = lookup.group.tables
    if product_of(tables.generators, tables.entries, terms_of(tidy.recipes[at])) is some(made) {
      spelling.reachable_reads_back(made, degree, kept(tidy.recipes[at], 0))
    }
  }

  prove if tidy.unreachable.has(target) and calls_unreachable(line, degree, target) {
    is_confirmed and not is_recipe(said) and line.first() == 'u'
  } by {
    spelling.unreachable_reads_back(arrangement.with_images(target), degree)
  }
}

spec fn passes(lookup: Lookup, tidy: TidyLines) -> Bool {
  tidy.recipes.size == tidy.reachable.size
    and (every at, target in tidy.reachable { lookup.produces(tidy.recipes[at], target) })
    and every target in tidy.unreachable {
      has_every_point(target) and not lookup.group.reaches(target)
    }
}

proof fn batch_is_confirmed(checker: TargetChecker, tidy: TidyLines, lines: [[u8]]) {
  require passes(checker.lookup, tidy), tidy.holds_all(lines, checker.degree)
  claim every line in lines { checker.confirms(line) }
  claim meanings(lines, checker.degree).count(said => is_recipe(said)) == reachable_count(lines)

  spec targets = targets_in(meanings(lines, checker.degree))
  claim targets.size == lines.size,
    every number, target in targets { tidy.target_on(number) == target }

  if lines.last() is some(last) and tidy.target_on(lines.size - 1) is some(target) {
    earlier = lines[..lines.size - 1]
    batch_is_confirmed(checker, tidy, earlier)
    line_is_confirmed(checker, tidy, last, target)
  }
}

pub proof fn lines_are_the_parts(text: [u8]) {
  require text.size <= Size.max_items()
  decreases text.size
  claim text.split_inclusive('\n') == lines_in(text), lines_in(text).flat_map(line => line) == text

  if not text.is_empty() {
    lines_are_the_parts(text[min(text.find_or_end('\n') + 1, text.size)..])
  }
}
