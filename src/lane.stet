// The part of the queue for one bank of machines, which can all do the same work. It finds the
// first work there that a free operator could start, without looking at the work ahead of that,
// however many skills it needs.

import bitset { BitSet }

// A row of places, each with a crew: the operators who could start the work that's waiting there.
// A place with no work has an empty one.
pub type Lane {
  // How many places there are. It's a power of two, which keeps the tree's leaves in order.
  pub readonly size: Size,
  // A binary tree, whose root is node 1, and in which node n has everyone in nodes 2n and 2n + 1.
  // Its leaves are the places, from node `size` on.
  crews: List<BitSet>,
}
  claim @size > 0 and @crews.size == 2 * @size

pub spec fn Lane.waits_for(self, place: Int, operator: Int) -> Bool {
  0 <= place < @size and @crews[@size + place].has(operator)
}

pub spec fn Lane.open_count(self) -> Int { @crews[@size..].count(crew => not crew.is_empty()) }

// Makes a lane that has at least this many places, with no work in any of them.
pub fn Lane.new(places: Size) -> Lane {
  claim result.size >= places
  claim every place: Int, operator: Int { not result.waits_for(place, operator) }

  var size = 1
  while size < places { size *= 2 }
  Lane { size, crews: List.filled(2 * size, BitSet.new()) }
}

// Marks a place as waiting for anyone in `crew`.
pub fn Lane.open(edit self, place: Size, crew: BitSet) {
  proved require place < @size
  claim every other: Int, operator: Int {
    if @waits_for(other, operator) {
      (old self).waits_for(other, operator) or (other == place and crew.has(operator))
    }
  }

  var node = @size + place
  while node > 0 and not @crews[node].has_all(crew) {
    invariant node == @size + place or 0 <= node < @size

    @crews[node].add_all(crew)
    node /= 2
  }
}

// Marks a place as having no work.
pub fn Lane.close(edit self, place: Size) {
  proved require place < @size
  claim every other: Int, operator: Int {
    @waits_for(other, operator) == (other != place and (old self).waits_for(other, operator))
  }

  claim if any operator: Int { (old self).waits_for(place, operator) } {
    @open_count() < (old self).open_count()
  }

  var node = @size + place
  @crews[node].clear()
  while node > 1 {
    node /= 2
    @crews[node].clear()
    for child in 2 * node..2 * node + 2 {
      @crews.edit_two(node, child, (crew, part) => crew.add_all(part))
    }
  }
}

// Returns the first place that's waiting for one of `operators`.
pub fn Lane.first_for(self, operators: BitSet) -> Size? {
  claim if result is some(place) {
    any operator: Int { operators.has(operator) and @waits_for(place, operator) }
  }

  var node = 1
  while @crews[node].has_any(operators) {
    if node >= @size { return node - @size }
    node = if @crews[2 * node].has_any(operators) { 2 * node } else { 2 * node + 1 }
  }

  none
}
