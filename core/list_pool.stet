// Lists stored end to end, with only one copy of each.

import ./ids { TooLarge, to_id }

pub type ListPool<T: Plain + Key> { items: List<T>, starts: Map<List<T>, u32> }

pub fn ListPool.new() -> ListPool<T> { ListPool { items: [], starts: Map() } }

// Returns where the list starts, after storing it if it's new.
pub fn ListPool.add(edit self, list: [T]) -> u32 fails TooLarge {
  if @starts.get(list) is some(start) { return start }

  start = to_id(@items.size)
  @items.extend(list)
  @starts.put(list.list(), start)
  start
}

pub fn ListPool.finish(take self) -> List<T> {
  var items = take @items
  items.shrink_to_fit()
  items
}
