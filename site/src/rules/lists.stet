// The last few items of a list, for the things that a record remembers only so many of.
pub fn latest<T: Copy + Owned>(items: [T], count: Size) -> List<T> {
  items[max(items.size - count, 0)..]
}
