// Joins the consecutive minutes in which something is so into runs, a page at a time.

// The minutes from `from`, up to but not including `to`.
pub data Run<K, T> { key: K, from: Moment, to: Moment, detail: T }

// `next` is where the following page starts, once this one is full.
pub type Runs<K: Key + Copy + Owned, T> {
  pub readonly found: List<Run<K, T>> = [],
  pub readonly next: Moment? = none,
  latest: Map<K, Size> = Map(),
  limit: Int,
}
  claim every key, index in @latest { index < @found.size and @found[index].key == key }

pub fn Runs.new(limit: Int) -> Runs<K, T> { Runs { limit } }

// Returns the position of the key's run, if that goes right up to `at`.
fn Runs.open_run(self, key: K, at: Moment) -> Size? {
  index = try @latest.get(key)
  if @found[index].to == at { index } else { none }
}

// Ends the page before this minute if it's full and one of the keys would start a run. A minute is
// never split between pages, so a page can go over its limit.
pub fn Runs.ends_before(edit self, at: Moment, keys: [K]) -> Bool {
  if @found.size >= @limit and keys.any(key => @open_run(key, at) is none) { @next = at }
  @next is not none
}

// Adds a minute to the key's run, or starts one with `first`. Either way, calls `update` on it.
pub fn Runs.add(edit self, key: K, at: Moment, first: fn() -> T, update: fn(edit T)) {
  index = @open_run(key, at) else @found.size
  if index == @found.size {
    @latest[key] = index
    @found.push(Run { key, from: at, to: at, detail: first() })
  }

  @found[index].to = at + 1m
  update(edit @found[index].detail)
}
