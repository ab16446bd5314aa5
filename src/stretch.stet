// Finds a stretch of a sorted list.

// Returns the items whose rising keys are among the `size` numbers from `start` on.
pub inline fn within<T: Plain>(items: [T], start: Int, size: Size, key: fn(T) -> Int) -> [T] {
  proved require items.sorted((a, b) => key(a) < key(b))
  claim identical(result, items.filter(item => start <= key(item) < start + size))

  first = items.partition_point(item => key(item) < start)
  end = first + items[first..].partition_point(item => key(item) < start + size)
  proof stretch_is_filter(items, first, end, item => start <= key(item) < start + size)
  items[first..end]
}

pub proof fn stretch_is_filter<T: Exact>(items: [T], first: Int, end: Int, is_kept: fn(T) -> Bool) {
  require 0 <= first <= end <= items.size
  require every at, item in items { is_kept(item) == (first <= at < end) }
  claim identical(items[first..end], items.filter(is_kept))

  filter_none(items[..first], is_kept)
  filter_all(items[first..end], is_kept)
}
