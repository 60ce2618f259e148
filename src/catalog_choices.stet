// Counts the packings, and makes the graph of choices that leads to each of them.
part of catalog

type ChoiceId = u32
const no_choice: ChoiceId = 0

// One place for the next block in reading order, from which there are `count` ways to finish.
// `then` is the first choice for the block after it, and `otherwise` the next one for this block.
data Choice {
  count: Size = 0,
  then: ChoiceId = no_choice,
  otherwise: ChoiceId = no_choice,
  anchor: u8 = 0,
  shape: u8 = 0,
}

fn Choice.between(anchor: Cell, shape: ShapeId, after: Finishes, later: Finishes) -> Choice {
  Choice {
    count: after.count,
    then: after.first_choice,
    otherwise: later.first_choice,
    anchor: u8(anchor),
    shape: u8(shape),
  }
}

inline fn each_choice<E>(choices: [Choice], first_choice: ChoiceId, visit: fn(Choice) fails E) {
  var id = first_choice
  while id != no_choice {
    visit(choices[id])
    id = choices[id].otherwise
  }
}

data Finishes { count: Size = 0, first_choice: ChoiceId = no_choice }

// Follows `each_packing`, but skips over what it has been through before.
type Counter {
  known: Map<Rest, Finishes> = Map(),
  choices: List<Choice> = [Choice {}],
  packings_passed: Size = 0,
}

fn Counter.count<E>(
  edit self,
  puzzle: Puzzle,
  rest: Rest,
  should_continue: fn(Size, Size) -> Bool fails E,
) -> Finishes {
  proved require @is_sound(puzzle)
  claim if succeeds {
    @is_sound(puzzle)
      and (old @choices).is_prefix_of(@choices)
      and result.are_of(@choices, puzzle, rest, 0)
  }

  if rest.is_done() {
    proof finishing(@choices, puzzle, rest)
    return @pass(Finishes { count: 1 })
  }

  if @known.get(rest) is some(known) { return @pass(known) }
  if rest.is_hopeless(puzzle) { return Finishes {} }

  finishes = @count_choices(puzzle, rest, 0, should_continue)
  @known[rest] = finishes
  if @packings_passed > max_packings or not should_continue(@known.size, @packings_passed) {
    fail TooLarge {}
  }

  finishes
}

// Counts the ways that leave the first cell empty, or put `first_shape` or a later one there. A
// choice is only made once those that it leads to have been, so it never has to be changed.
fn Counter.count_choices<E>(
  edit self,
  puzzle: Puzzle,
  rest: Rest,
  first_shape: Size,
  should_continue: fn(Size, Size) -> Bool fails E,
) -> Finishes {
  proved require @is_sound(puzzle), not rest.is_done(), first_shape <= puzzle.shapes.size
  claim if succeeds {
    @is_sound(puzzle)
      and (old @choices).is_prefix_of(@choices)
      and result.are_of(@choices, puzzle, rest, first_shape)
  }

  cell = first(rest.free)
  for shape in first_shape..puzzle.shapes.size {
    if not rest.can_place(puzzle, cell, shape) {
      proof skipping_a_shape(puzzle, rest, first_shape, shape)
      continue
    }

    left = rest.after_placing(puzzle, cell, shape)
    after = @count(puzzle, left, should_continue)
    spec counted = @choices
    later = @count_choices(puzzle, rest, shape + 1, should_continue)
    spec earlier = @choices
    proof keeping_places(counted, earlier, puzzle, left, 0, after)
    total = @choose(cell, shape, after, later)
    proof choosing_a_shape(earlier, @choices, puzzle, rest, shape, left, after, later, total)
    proof having_skipped(@choices, puzzle, rest, first_shape, shape, total)
    proof keeping_the_known(@known, earlier, @choices, puzzle)
    return total
  }

  total = if rest.gaps > 0 {
    @count(puzzle, rest.after_gap(cell), should_continue)
  } else {
    Finishes {}
  }

  proof choosing_a_gap(@choices, puzzle, rest, total)
  proof having_skipped(@choices, puzzle, rest, first_shape, puzzle.shapes.size, total)
  total
}

// A place from which there's no way to finish gets no choice.
inline fn Counter.choose(
  edit self,
  anchor: Cell,
  shape: ShapeId,
  after: Finishes,
  later: Finishes,
) -> Finishes {
  var total = Finishes { ..later, count: after.count + later.count }
  if after.count > 0 {
    total.first_choice = u32(@choices.size)
    @choices.push(Choice.between(anchor, shape, after, later))
  }

  total
}

fn Counter.pass(edit self, finishes: Finishes) -> Finishes {
  @packings_passed += finishes.count
  finishes
}
