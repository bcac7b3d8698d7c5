// Lists the ways in which a syllable can go on. A shape with many optional parts is written out as
// thousands of plain ones, most of which end alike. Those share their tails here, so the compiler
// can forget how a syllable began once that no longer matters.
import ./budget { Budget }
import ./grammar { Grammar, Shape, Sound }

// One of `sounds`, and then the tail at `next`, or the end of the syllable if that's none.
pub data Tail { sounds: List<Sound>, next: Size? }

pub type Tails {
  pub readonly all: List<Tail>,
  // For each slot of each shape, the position of the tail that starts there.
  pub readonly paths: List<List<Size>>,
}
  claim are_linked(@all)
  claim every path in @paths { path.size > 0 and path[0] < @all.size }

pub fn Tails.new(grammar: Grammar, edit budget: Budget) -> Tails {
  claim if succeeds { result.are_of(grammar) }
  claim if fails error { error is :too_large(_) }

  var known = Known { tails: [], positions: Map() }, paths = List<List<Size>>()
  for shape in grammar.shapes { paths.push(known.path_for(shape, edit budget)) }

  Tails { all: known.tails, paths }
}

type Known { tails: List<Tail>, positions: Map<Tail, Size> }
  claim are_linked(@tails)
  claim every tail, position in @positions { position < @tails.size and @tails[position] == tail }

fn Known.path_for(edit self, shape: Shape, edit budget: Budget) -> List<Size> {
  claim (old @tails).is_prefix_of(@tails)
  claim if succeeds { is_path(@tails, shape, result, 0) }
  claim if fails error { error is :too_large(_) }

  var path = List.filled(shape.slots.size, Size(0)), next: Size? = none
  for at, slot in reverse shape.slots {
    invariant (old @tails).is_prefix_of(@tails) and is_path(@tails, shape, path, at)
    invariant next == path.get(at)

    // This estimate is for a new tail, which is kept twice.
    budget.spend(320 + 16 * i128(slot.size))
    path[at] = @position_for(Tail { sounds: slot.keys(), next })
    next = path[at]
  }

  path
}

fn Known.position_for(edit self, take tail: Tail) -> Size {
  proved require if tail.next is some(next) { next < @tails.size }
  claim result < @tails.size and @tails[result] == old tail
  claim (old @tails).is_prefix_of(@tails)

  if @positions.get(tail) is some(position) { return position }
  position = @tails.size
  @positions[tail] = position
  @tails.push(tail)
  position
}

pub spec fn Tails.are_of(self, grammar: Grammar) -> Bool {
  @paths.size == grammar.shapes.size
    and every index, shape in grammar.shapes { is_path(@all, shape, @paths[index], 0) }
}

// Whether the path leads through the shape's slots, from the one at `start` to the end.
spec fn is_path(tails: [Tail], shape: Shape, path: [Size], start: Int) -> Bool {
  start >= 0 and path.size == shape.slots.size and every at in start..path.size {
    path[at] < tails.size
      and tails[path[at]].sounds == shape.slots[at].keys()
      and tails[path[at]].next == path.get(at + 1)
  }
}

spec fn are_linked(tails: [Tail]) -> Bool {
  every tail in tails {
    if tail.next is some(next) { next < tails.size }
  }
}
