// One thing for each of the two sources that a command compares, in the command line's order.
pub type Side = first | second
pub data Pair<T> { first: T, second: T }

pub fn Pair.on(self, side: Side) -> read T {
  match side {
    :first => @first
    :second => @second
  }
}
