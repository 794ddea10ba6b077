// A value for each sol, or for each day, that's the usual one except in some ranges of them.

// A run of sols or days, with both ends included.
pub data Range { first: Int, last: Int } where first <= last

pub spec fn Range.has(self, at: Int) -> Bool { @first <= at <= @last }

pub spec fn Range.overlaps(self, other: Range) -> Bool {
  @first <= other.last and other.first <= @last
}

pub spec fn Range.is_within(self, other: Range) -> Bool {
  other.first <= @first and @last <= other.last
}

data Change<V> { range: Range, value: V }

pub type Varying<V: Plain + Equal> { pub readonly usual: V, changes: List<Change<V>> }
  claim every later in 0..@changes.size {
    every earlier in 0..later { @changes[earlier].range.last < @changes[later].range.first }
  }

pub spec fn Varying.is_changed(self, at: Int) -> Bool {
  any change in @changes { change.range.has(at) }
}

// Whether just this range, and no more or less, has been given a value as one.
pub spec fn Varying.has_range(self, range: Range) -> Bool {
  any change in @changes { change.range == range }
}

pub fn Varying.new<V: Plain + Equal>(usual: V) -> Varying<V> {
  claim result.usual == usual and every at: Int { not result.is_changed(at) }
  claim every range: Range { not result.has_range(range) }

  Varying { usual, changes: [] }
}

// Whether this is the usual value, and no range has been given one.
pub fn Varying.is_always(self, value: V) -> Bool {
  claim if result {
    every at: Int { @on(at) == value }
  }

  @changes.is_empty() and @usual == value
}

// Returns the ranges that have been given a value, in order. Those that touch aren't merged.
pub fn Varying.ranges(self) -> List<Range> {
  claim every range: Range { result.has(range) == @has_range(range) }
  claim every later in 0..result.size {
    every earlier in 0..later { result[earlier].last < result[later].first }
  }

  @changes.map(change => change.range)
}

// Returns how many of the changes end before this sol or day.
fn Varying.changes_before(self, at: Int) -> Int {
  claim 0 <= result <= @changes.size
  claim every index, change in @changes { (index < result) == (change.range.last < at) }

  @changes.partition_point(change => change.range.last < at)
}

pub inline fn Varying.on(self, at: Int) -> V {
  claim if not @is_changed(at) { result == @usual }
  claim every change in @changes {
    if change.range.has(at) { result == change.value }
  }

  if @changes.is_empty() { return @usual }
  next = @changes.get(@changes_before(at)) else return @usual
  if next.range.first <= at { next.value } else { @usual }
}

// Returns a sol or day in the range, up to which the value is the same as at its start.
pub fn Varying.steady_through(self, range: Range) -> Int {
  claim range.has(result)
  claim every at in range.first..=result { @on(at) == @on(range.first) }

  next = @changes.get(@changes_before(range.first)) else return range.last
  min(
    range.last,
    if next.range.first <= range.first { next.range.last } else { next.range.first - 1 },
  )
}

// Whether any sol or day in the range has been given a value.
pub fn Varying.is_changed_in(self, range: Range) -> Bool {
  claim result == any at in range.first..=range.last { @is_changed(at) }

  next = @changes.get(@changes_before(range.first)) else return false
  prove @is_changed(max(range.first, next.range.first))
  next.range.first <= range.last
}

// Gives a value to a range, in place of any that parts of it had.
pub fn Varying.set(edit self, range: Range, value: V) {
  claim @usual == old @usual
  claim every at: Int {
    @is_changed(at) == (range.has(at) or (old self).is_changed(at))
  }

  claim every at: Int {
    @on(at) == if range.has(at) { value } else { (old self).on(at) }
  }

  claim if not (old self).is_changed_in(range) {
    every other: Range {
      @has_range(other) == (other == range or (old self).has_range(other))
    }
  }

  @split_before(range.first)
  @split_before(range.last + 1)
  (from, to) = (@changes_before(range.first), @changes_before(range.last + 1))
  spec was = @changes
  @changes.remove_range(from, to)
  @changes.insert(from, Change { range, value })

  // The changes on either side are kept, and those between lay within the range.
  prove every index, change in was {
    if index < from {
      @changes[index] == change
    } else if index >= to {
      @changes[index - to + from + 1] == change
    } else {
      range.first <= change.range.first and change.range.last <= range.last
    }
  }
}

// Cuts a change in two, if it has both this sol or day and the one before.
fn Varying.split_before(edit self, cut: Int) {
  claim @usual == old @usual
  claim every at: Int {
    @is_changed(at) == (old self).is_changed(at) and @on(at) == (old self).on(at)
  }

  claim every change in @changes { not (change.range.first < cut <= change.range.last) }

  index = @changes_before(cut)
  Change { range, value } = @changes.get(index) else return
  if cut <= range.first { return }
  @changes[index] = Change { range: Range { first: range.first, last: cut - 1 }, value }
  @changes.insert(index + 1, Change { range: Range { first: cut, last: range.last }, value })
}
