// All that the commands print goes through here, so that lost output is always reported.
import cores
import io
import ./failure { Failure }
import ./output { Output, Spares }
import ./packed { Packed }
import ./permutation { Permutation }

pub fn print(fill: fn(fn([u8]) fails io.Error) fails io.Error) {
  io.with_stdout(fill) catch e { fail Failure.write_failed("the output is incomplete: {e}") }
}

pub fn print_bytes(bytes: [u8]) { print(add => add(bytes)) }

pub fn print_and_reuse(take lines: Output) {
  print_bytes(lines.bytes())
  Spares.give_back(lines)
}

// Writes the lines about these targets on all cores, and prints them in order.
pub inline fn print_lines(parts: [Packed], write: concurrent fn(edit Output, [Permutation])) {
  cores.fold(
    parts,
    :in_order,
    initial: (),
    f: part => {
      var lines = Spares.take_one()
      part.each_batch(batch => write(edit lines, batch))
      lines
    },
    add: (edit _, take lines) => print_and_reuse(lines),
  )
}

pub inline fn print_line_for_each(
  parts: [Packed],
  line_for: concurrent fn(Permutation) -> List<u8>,
) {
  print_lines(parts, (edit lines, batch) => for target in batch { lines.add(line_for(target)) })
}
