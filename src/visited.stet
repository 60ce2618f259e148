// The arrangements that a search has found, each with a mark.
import ./arrangement { Arrangement }
import ./catalog { Catalog }
import ./flat_table { Table }
import ./marks { Mark, Marks, Width }
import ./slider { Node }

// With a catalog, an arrangement's number says where its mark is, so its two words needn't be kept.
pub type Visited = listed(Table, List<u8>) | numbered(Frozen<Catalog>, Marks)

pub fn Visited.new() -> Visited { :listed(Table.new(), []) }

pub fn Visited.catalog(self) -> Frozen<Catalog>? {
  if self is :numbered(catalog, _) { catalog } else { none }
}

pub fn Visited.renumber(edit self, catalog: Frozen<Catalog>, width: Width) {
  :listed(table, listed_marks) = self else return
  var marks = Marks.new(catalog.size, width)
  for i, position in table.arrangements {
    _ = marks.add(catalog.number_of(position), listed_marks[i])
  }

  self = :numbered(catalog, marks)
}

pub fn Visited.mark_of(self, position: Arrangement) -> Mark {
  match self {
    :listed(table, marks) => if table.number_of(position) is some(i) { marks[i] } else { 0 }
    :numbered(catalog, marks) => marks.get(catalog.number_of(position))
  }
}

// Returns the indexes of the nodes that are new. If there's a catalog, `numbers` has theirs.
pub fn Visited.add_all(edit self, nodes: [Node], numbers: [Size], mark: Mark) -> List<u32> {
  match edit self {
    :numbered(_, marks) => marks.add_all(numbers, mark)
    :listed(table, marks) => {
      var fresh = List<u32>()
      for i, node in nodes {
        if nodes.get(i + flat_table.prefetch_distance) is some(later) {
          table.prefetch(later.position())
        }

        if table.add(node.position()) { fresh.push(u32(i)) }
      }

      marks.grow_to(table.size(), u8(mark))
      fresh
    }
  }
}
