// The arrangements that a search has found, each with a mark.
part proofs/visited

import ./arrangement { Arrangement }
import ./catalog { Catalog }
import ./flat_table { Table }
import ./marks { Mark, Marks, Width }
import ./puzzle { Puzzle }
import ./rules { is_legal }
import ./slider { Node }

// With a catalog, an arrangement's number says where its mark is, so its two words needn't be kept.
pub type Visited = listed(Table, List<u8>) | numbered(Frozen<Catalog>, Marks)

// An arrangement's mark, or 0 if it hasn't been found.
pub spec fn Visited.at(self, position: Arrangement) -> Int {
  opaque

  match self {
    :listed(table, marks) => Int(marks.get(table.arrangements.find(position) else -1) else 0)
    :numbered(catalog, marks) => marks.at(catalog.number(position))
  }
}

// Says that each of a puzzle's arrangements has a mark of its own, which is this wide.
pub spec fn Visited.is_for(self, puzzle: Puzzle, width: Width) -> Bool {
  match self {
    :listed(table, marks) => marks.size == table.arrangements.size and every i in 0..marks.size {
      is_legal(puzzle, table.arrangements[i]) and 0 < marks[i] < 1 << width
    }
    :numbered(catalog, marks) => catalog.is_exact(puzzle) and marks.width == width
  }
}

pub fn Visited.new() -> Visited {
  claim result is :listed(table, marks) and table.arrangements.is_empty() and marks.is_empty()
  claim every position: Arrangement { result.at(position) == 0 }

  :listed(Table.new(), [])
}

pub fn Visited.catalog(self) -> Frozen<Catalog>? {
  if self is :numbered(catalog, _) { catalog } else { none }
}

pub fn Visited.renumber(
  edit self,
  _puzzle: ProofOnly<Puzzle>,
  catalog: Frozen<Catalog>,
  width: Width,
) {
  proved require @is_for(_puzzle, width), catalog.is_exact(_puzzle)
  claim @is_for(_puzzle, width)
  claim every position: Arrangement {
    if is_legal(_puzzle, position) { @at(position) == (old self).at(position) }
  }

  :listed(table, listed_marks) = self else return
  proof listing(self, table, listed_marks)
  var marks = Marks.new(catalog.size, width)
  for i, position in table.arrangements {
    invariant every other: Arrangement {
      if is_legal(_puzzle, other) {
        marks.at(catalog.number(other))
          == if table.arrangements[..i].has(other) { (old self).at(other) } else { 0 }
      }
    }

    prove not table.arrangements[..i].has(position) and is_legal(_puzzle, position)
    _ = marks.add(catalog.number_of(position), listed_marks[i])
  }

  self = :numbered(catalog, marks)
}

pub fn Visited.mark_of(self, position: Arrangement) -> Mark {
  claim if not (self is :numbered(catalog, _)
      and not catalog.fixes_nothing(position.block_count())) {
    result == @at(position)
  }

  match self {
    :listed(table, marks) => if table.number_of(position) is some(i) { marks[i] } else { 0 }
    :numbered(catalog, marks) => marks.get(catalog.number_of(position))
  }
}

// Returns the indexes of the nodes that are new. If there's a catalog, `numbers` has theirs.
pub fn Visited.add_all(
  edit self,
  _puzzle: ProofOnly<Puzzle>,
  _width: ProofOnly<Width>,
  nodes: [Node],
  numbers: [Size],
  mark: Mark,
) -> List<u32> {
  proved require @is_for(_puzzle, _width),
    0 < mark < 1 << _width,
    are_numbers(@catalog(), nodes, numbers)
  proved require every node in nodes { is_legal(_puzzle, node.position()) }

  // No arrangement is taken for another, and none is new twice.
  claim (old self).finds_new(nodes, result) and @has_added(old self, _puzzle, nodes, mark)
  claim @is_for(_puzzle, _width) and identical(@catalog(), (old self).catalog())

  fresh = match edit self {
    :numbered(_, marks) => marks.add_all(numbers, mark)
    :listed(table, marks) => add_to_list(edit table, edit marks, nodes, mark)
  }

  proof adding(old self, self, _puzzle, _width, nodes, numbers, mark, fresh)
  fresh
}

fn add_to_list(edit table: Table, edit marks: List<u8>, nodes: [Node], mark: Mark) -> List<u32> {
  proved require marks.size == table.arrangements.size
  claim has_listed(old table.arrangements, table.arrangements, nodes, nodes.size, result)
  claim marks.size == table.arrangements.size and (old marks).is_prefix_of(marks)
  claim every i in old marks.size..marks.size { Int(marks[i]) == mark }

  var fresh = List<u32>()
  for i, node in nodes {
    if nodes.get(i + flat_table.prefetch_distance) is some(later) {
      table.prefetch(later.position())
    }

    if table.add(node.position()) { fresh.push(u32(i)) }
  }

  marks.grow_to(table.size(), u8(mark))
  fresh
}

pub spec fn are_numbers(catalog: Frozen<Catalog>?, nodes: [Node], numbers: [Size]) -> Bool {
  if catalog is some(numbering) {
    numbers.size == nodes.size
      and every i in 0..nodes.size { numbers[i] == numbering.number(nodes[i].position()) }
  } else {
    true
  }
}

// Says that `fresh` has, in order, the first node for each arrangement that has no mark.
pub spec fn Visited.finds_new(self, nodes: [Node], fresh: [u32]) -> Bool {
  are_apart(nodes, nodes.size, fresh)
    and (every k in 0..fresh.size { @at(nodes[fresh[k]].position()) == 0 })
    and every i in 0..nodes.size { @at(nodes[i].position()) != 0 or is_among(nodes, fresh, i) }
}

pub spec fn are_apart(nodes: [Node], end: Int, fresh: [u32]) -> Bool {
  end <= nodes.size
    and (every k in 0..fresh.size { Int(fresh[k]) < end })
    and every k in 0..fresh.size {
      every j in 0..k {
        fresh[j] < fresh[k] and nodes[fresh[j]].position() != nodes[fresh[k]].position()
      }
    }
}

// Says that a node is fresh, or repeats an earlier one that is.
pub spec fn is_among(nodes: [Node], fresh: [u32], i: Int) -> Bool {
  i < nodes.size and any k in 0..fresh.size {
    Int(fresh[k]) <= i and nodes[fresh[k]].position() == nodes[i].position()
  }
}

pub spec fn Visited.has_added(
  self,
  before: Visited,
  puzzle: Puzzle,
  nodes: [Node],
  mark: Mark,
) -> Bool {
  every position: Arrangement {
    if is_legal(puzzle, position) {
      @at(position)
        == if before.at(position) == 0 and has_node(nodes, position) {
          mark
        } else {
          before.at(position)
        }
    }
  }
}

pub spec fn has_node(nodes: [Node], position: Arrangement) -> Bool {
  any i in 0..nodes.size { nodes[i].position() == position }
}
