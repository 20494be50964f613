import system { FakeDisk }

with Fs, Disk, FileInfo, FileControl = FakeDisk.new()

// Returns the batches in the order that their pieces were added.
fn batches_of(source: Input, span_size: Size) -> List<List<u8>> {
  source.read(
    (take reader) => source.fold(
      reader,
      span_size,
      List<List<u8>>(),
      (take piece) => {
        var batches = List<List<u8>>()
        source.each_batch(piece, text => batches.push(text))
        batches
      },
      (edit all, take batches) => all.append(batches),
    )
  )
}

fn expect_whole_lines(batches: [List<u8>], text: [u8]) {
  expect batches.flatten() == text
  for at, batch in batches { expect batch.ends_with("\n") or at == batches.size - 1 }
}

test "a file is cut only between lines, and loses nothing" (bytes: List<u8>, span_size: u8) {
  text = bytes.map(byte => if byte % 4 == 0 { u8('\n') } else { byte })
  Fs.files["in"] = text
  expect_whole_lines(batches_of(Input.open("in"), span_size % 16), text)
}

test "a line may be longer than a buffer" {
  text = concat(["a\n".repeat(batch_size), "b".repeat(2 * buffer_size + 1), "\nc"])
  Fs.files["in"] = text
  expect_whole_lines(batches_of(Input.open("in"), each(buffer_size, long_span)), text)
}

test "cores that run in any order add the pieces in the file's order, or fail" {
  text = concat(["1\n22\n\n333\n4\n55555\n6"])
  Fs.files["in"] = text
  simulate(() => {
    batches = batches_of(Input.open("in"), 2) catch _ { return }
    expect_whole_lines(batches, text)
  })
}

test "a file that has shrunk fails" {
  Fs.files["in"] = concat(["1\n"])
  expect Input.open("in").each_batch(:span(0, 4), _ => {}) fails io.Error { reason: :busy, .. }
}
