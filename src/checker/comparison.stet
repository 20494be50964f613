// Compares what a certificate lists with the problem that the user expects it to be about.

// Generators and targets count from 1.
pub type Difference = points | generator(Int)

pub fn Difference.message(self) -> Text {
  match self {
    :points => "the number of points differs from yours"
    :generator(number) => "generator {number} differs from yours"
  }
}

// How many items are the same at the start of both lists.
pub fn common_size<T: Equal>(a: [T], b: [T]) -> Size {
  var size: Size = 0
  while size < a.size and size < b.size and a[size] == b[size] { size += 1 }
  size
}
