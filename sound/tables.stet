// Builds the constant tables that the transforms read.

pub fn table_of<T: Plain, n>(item: fn(Size) -> T) -> [T; n] {
  var items = [item(0); n]
  for at in 1..n { items[at] = item(at) }
  items
}
