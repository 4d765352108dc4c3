// A queue that serves new arrivals promptly, and can't be kept from its older items by them.

// The two groups take turns. Nothing joins the earlier one, so it runs out however many items
// arrive, and then the later one takes its place.
pub type Lane<T> {
  earlier: Deque<T> = Deque(),
  later: Deque<T> = Deque(),
  is_serving_later: Bool = false,
}

pub fn Lane.new<T>() -> Lane<T> { Lane {} }

pub fn Lane.size(self) -> Int { @earlier.size + @later.size }

pub fn Lane.any(self, matches: fn(T) -> Bool) -> Bool {
  @earlier.any(matches) or @later.any(matches)
}

pub fn Lane.map<T, U: Copy + Owned>(self, convert: fn(T) -> U) -> List<U> {
  @earlier.map(convert) + @later.map(convert)
}

// Puts a new arrival at the front of the later group.
pub fn Lane.add(edit self, take item: T) { @later.push_front(item) }

pub fn Lane.pop(edit self) -> T? {
  if @earlier.is_empty() { swap(edit @earlier, edit @later) }

  @is_serving_later = not @is_serving_later and not @later.is_empty()
  if @is_serving_later { @later.pop_front() } else { @earlier.pop_front() }
}

// Returns the item that was just popped to the back of its group, for another turn.
pub fn Lane.put_back(edit self, take item: T) {
  if @is_serving_later { @later.push_back(item) } else { @earlier.push_back(item) }
}
