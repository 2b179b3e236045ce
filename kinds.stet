// Guesses which kind of tile the next cell of a walk is, so that it needn't be compared with every
// kind. Kinds are numbered from 0, in the order that they were added.
import ./scan { Budget }

pub type Kinds {
  // The kind of the last cell that had one.
  latest: Int? = none,
  // For each kind, the one that came after it last time.
  followers: List<Int>,
  // All the kinds. The last is the one that was last looked up here, or added.
  recent: List<Int>,
}

pub fn Kinds.new(count: Size) -> Kinds {
  all = List.filled_by(count, kind => kind)
  Kinds { followers: all, recent: all }
}

// Whether the next cell is of any kind so far. It costs one comparison, and one for each of the
// recent kinds that it has to try. It's inline since it runs for each cell of a source.
pub inline fn Kinds.recognize(
  edit self,
  edit comparisons: Budget,
  is_of_kind: fn(Int) -> Bool,
) -> Bool {
  @try_follower(edit comparisons, is_of_kind) or @try_recent(edit comparisons, is_of_kind)
}

// Makes a new kind of a cell that wasn't recognized.
pub fn Kinds.add(edit self) {
  kind = @followers.size
  @followers.push(kind)
  @note(kind)
}

// Patterned ground mostly goes on as it did last time.
fn Kinds.try_follower(edit self, edit comparisons: Budget, is_of_kind: fn(Int) -> Bool) -> Bool {
  comparisons.spend()
  follower = @followers[@latest else return false]
  if not is_of_kind(follower) { return false }
  @latest = follower
  true
}

// Other ground is likeliest to repeat what it had lately. This tries every kind, if it has to.
fn Kinds.try_recent(edit self, edit comparisons: Budget, is_of_kind: fn(Int) -> Bool) -> Bool {
  found = @recent.find_last_where(is_of_kind)
  comparisons.spend(@recent.size - (found else 0))
  kind = @recent.remove(found else return false)
  @note(kind)
  true
}

// Records that a kind came next. It mustn't be in `recent` yet.
fn Kinds.note(edit self, kind: Int) {
  @recent.push(kind)
  if @latest is some(previous) { @followers[previous] = kind }
  @latest = kind
}
