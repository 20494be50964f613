import ./samples

test "packed targets come back in order" {
  targets = samples.shuffles(1, 16, each(0, 1, batch_size + 1))
  var packed = Packed(), unpacked = List<Permutation>()
  for batch in targets.chunks(100) { packed.extend(batch) }
  packed.each_batch(batch => unpacked.extend(batch))
  expect unpacked == targets

  unpacked.clear()
  for part in packed.split() { part.each_batch(batch => unpacked.extend(batch)) }
  expect unpacked == targets
}
