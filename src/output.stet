// Text that's waiting to be printed. Fast code writes it with wide stores, which run past its end.
pub type Output { buffer: List<u8> = [], size: Size = 0 } where size <= buffer.size

pub fn Output.new() -> Output { Output {} }

pub fn Output.bytes(self) -> [u8] { @buffer[..@size] }

pub fn Output.clear(edit self) {
  claim @bytes().is_empty()

  @size = 0
}

// Lets `fill` use `room` more bytes, and keeps as many as it returns.
pub inline fn Output.write(edit self, room: Size, fill: fn(edit [u8]) -> Size) {
  @buffer.grow_to(@size + room, 0)
  @size += fill(edit @buffer[@size..][..room])
}

pub fn Output.add(edit self, text: [u8]) {
  claim @bytes() == (old self).bytes() + text

  @write(text.size, (edit out) => {
    out.copy_from(text)
    text.size
  })
}

// Outputs that have been printed. Any core can reuse one, which saves zeroing and growing its own.
pub locked port Spares = SpareOutputs { take_one, give_back }

default Spares = SpareOutputs.new()

pub type SpareOutputs { outputs: List<Output> = [] }
  claim every output in @outputs { output.bytes().is_empty() }

pub fn SpareOutputs.new() -> SpareOutputs { SpareOutputs {} }

pub fn SpareOutputs.take_one(edit self) -> Output {
  claim result.bytes().is_empty()

  @outputs.pop() else Output()
}

pub fn SpareOutputs.give_back(edit self, take output: Output) {
  output.clear()
  @outputs.push(output)
}
