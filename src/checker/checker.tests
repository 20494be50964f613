// Worked out by hand, for the symmetries of a square.
const certificate = """
  permproof certificate 1
  points 4
  generator g1: 2 3 4 1
  generator g2: 4 3 2 1
  chain
  entry e1: 2 3 4 1 = g1
  entry e2: 3 4 1 2 = e1 e1
  entry e3: 4 1 2 3 = g1'
  entry e4: 1 4 3 2 = g2 e3'
  count 8
  reachable 2 1 4 3 = g2 e2
  reachable 1 2 3 4 =
  unreachable 2 1 3 4
  end
  """

fn check(text: [u8]) -> Summary {
  var checker = Checker()
  for line in text.lines() { checker.read(line) }
  checker.finish()
}

const summary = Summary { degree: 4, generators: 2, arrangements: 8, reachable: 2, unreachable: 1 }

expect check(certificate) == summary

table Forgery       | from: Str                             | to: Str                            | objection: Objection {
  version           | "certificate 1"                       | "certificate 2"                    | :malformed
  too_many_points   | "points 4"                            | "points 17"                        | :malformed
  no_recipe         | " = g2 e2"                            | ""                                 | :malformed
  needless_recipe   | "2 1 3 4"                             | "2 1 3 4 = junk"                   | :malformed
  padded_name       | "= g2 e2"                             | "= g2 e02"                         | :malformed
  padded_label      | "g2:"                                 | "g02:"                             | :malformed
  repeated_point    | "g2: 4 3 2 1"                         | "g2: 4 3 2 2"                      | :not_a_permutation
  omitted_point     | "2 1 3 4"                             | "2 1 3"                            | :not_a_permutation
  renamed_generator | "g2:"                                 | "g3:"                              | :out_of_order
  renamed_entry     | "e2:"                                 | "e1:"                              | :out_of_order
  late_generator    | "\nend"                               | "\ngenerator g3: 2 1 3 4\nend"     | :out_of_order
  late_points       | "\nend"                               | "\npoints 3\nend"                  | :out_of_order
  no_count          | "count 8\n"                           | ""                                 | :out_of_order
  after_end         | "\nend"                               | "\nend\nunreachable 2 1 3 4"       | :out_of_order
  circular_entry    | "= e1 e1"                             | "= e2"                             | :undefined_name
  false_entry       | "= e1 e1"                             | "= e1"                             | :wrong_recipe
  swapped_factors   | "g2 e3'"                              | "e3' g2"                           | :wrong_recipe
  false_recipe      | "= g2 e2"                             | "= g2 e1"                          | :wrong_recipe
  padded_chain      | "count 8"                             | "entry e5: 4 3 2 1 = g2\ncount 10" | :needless_entry
  short_chain       | "entry e4: 1 4 3 2 = g2 e3'\ncount 8" | "count 4"                          | :incomplete_chain
  hidden_generator  | "chain"                               | "generator g3: 2 1 3 4\nchain"     | :incomplete_chain
  false_count       | "count 8"                             | "count 24"                         | :wrong_count
  false_refusal     | "2 1 3 4"                             | "3 2 1 4"                          | :is_reachable
  no_end            | "\nend"                               | ""                                 | :cut_short
}

test "each forgery is rejected for its own reason" {
  forgery = each(Forgery.all)
  objection: Objection? = {
    _ = check(certificate.replace(forgery.from, forgery.to))
    none
  } catch e {
    e
  }

  expect objection == forgery.objection
}

test "a certificate that's cut anywhere is rejected" {
  for size in 0..certificate.size { expect check(certificate.bytes[..size]) fails _ }
}

test "a damaged byte is rejected, or changes nothing" (position: u16, byte: u8) {
  var damaged = copy certificate.bytes
  damaged[Int(position) % damaged.size] = byte
  found = check(damaged) catch _ { return }
  expect found == summary
}
