// What the prelude lacks for lists.

pub fn inserted<T: Copy>(items: [T], at: Size, take item: T) -> List<T> {
  items[..at] + [item] + items[at..]
}

pub fn without<T: Copy>(items: [T], at: Size) -> List<T> {
  var kept = copy items
  _ = kept.remove(at)
  kept
}
