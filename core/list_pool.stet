// Lists stored end to end, with only one copy of each.

import ./ids { TooLarge, has_at, to_id }

pub type ListPool<T: Plain + Key> { pub readonly items: List<T>, starts: Map<List<T>, u32> }
  claim every list, start in @starts { has_at(@items, list, start) }

pub fn ListPool.new() -> ListPool<T> { ListPool { items: [], starts: Map() } }

// Returns where the list starts, after storing it if it's new.
pub fn ListPool.add(edit self, list: [T]) -> u32 fails TooLarge {
  claim (old @items).is_prefix_of(@items)
  claim every item in @items { (old @items).has(item) or list.has(item) }
  claim if succeeds { has_at(@items, list, result) }

  if @starts.get(list) is some(start) { return start }

  start = to_id(@items.size)
  @items.extend(list)
  @starts.put(list.list(), start)
  start
}

pub fn ListPool.finish(take self) -> List<T> {
  claim result == old @items

  var items = take @items
  items.shrink_to_fit()
  items
}
