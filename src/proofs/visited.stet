// Why a table and a catalog's marks find the same nodes new.
part of visited

proof fn listing(visited: Visited, table: Table, marks: [u8]) {
  require visited is :listed(a, b) and identical(a, table) and b == marks,
    marks.size == table.arrangements.size
  claim every i in 0..marks.size { visited.at(table.arrangements[i]) == Int(marks[i]) }
  claim every position: Arrangement {
    table.arrangements.has(position) or visited.at(position) == 0
  }
}

// Says that the first `end` nodes have been added to a list, and that the fresh ones lengthened it.
pub spec fn has_listed(
  before: [Arrangement],
  after: [Arrangement],
  nodes: [Node],
  end: Int,
  fresh: [u32],
) -> Bool {
  are_apart(nodes, end, fresh)
    and before.is_prefix_of(after)
    and after.size == before.size + fresh.size
    and (every k in 0..fresh.size {
      after[before.size + k] == nodes[fresh[k]].position()
        and not before.has(nodes[fresh[k]].position())
    })
    and (every j in before.size..after.size {
      after[j] == nodes[fresh[j - before.size]].position()
    })
    and every i in 0..end { before.has(nodes[i].position()) or is_among(nodes, fresh, i) }
}

pub proof fn listing_one_more(
  first: [Arrangement],
  before: [Arrangement],
  after: [Arrangement],
  nodes: [Node],
  i: Int,
  fresh: [u32],
  longer: [u32],
) {
  require 0 <= i < nodes.size, has_listed(first, before, nodes, i, fresh)
  require if before.has(nodes[i].position()) {
    after == before and longer == fresh
  } else {
    after == before + [nodes[i].position()] and i < 1 << 32 and longer == fresh + [u32(i)]
  }

  claim has_listed(first, after, nodes, i + 1, longer)
}

proof fn adding(
  before: Visited,
  after: Visited,
  puzzle: Puzzle,
  width: Width,
  nodes: [Node],
  numbers: [Size],
  mark: Mark,
  fresh: [u32],
) {
  require before.is_for(puzzle, width),
    0 < mark < 1 << width,
    are_numbers(before.catalog(), nodes, numbers)
  require every node in nodes { is_legal(puzzle, node.position()) }
  require match before {
    :listed(table, listed) => after is :listed(longer, more)
      and has_listed(table.arrangements, longer.arrangements, nodes, nodes.size, fresh)
      and more.size == longer.arrangements.size
      and listed.is_prefix_of(more)
      and every i in listed.size..more.size { Int(more[i]) == mark }
    :numbered(catalog, bits) => after is :numbered(same, more)
      and identical(same, catalog)
      and marks.are_firsts(bits, numbers, numbers.size, fresh)
      and marks.is_marked_with(bits, more, numbers, numbers.size, mark)
  }

  claim before.finds_new(nodes, fresh)
    and after.has_added(before, puzzle, nodes, mark)
    and after.is_for(puzzle, width)

  match before {
    :listed(table, listed) => if after is :listed(longer, more) {
      listing(before, table, listed)
      listing(after, longer, more)
      prove every position: Arrangement {
        table.arrangements.has(position) == (before.at(position) != 0)
      }

      prove every position: Arrangement {
        longer.arrangements.has(position)
          == (table.arrangements.has(position) or has_node(nodes, position))
      }

      prove every i in 0..listed.size {
        longer.arrangements[i] == table.arrangements[i] and more[i] == listed[i]
      }
    }
    :numbered(catalog, bits) => {
      prove every i in 0..nodes.size { before.at(nodes[i].position()) == bits.at(numbers[i]) }
      prove every position: Arrangement {
        if is_legal(puzzle, position) {
          numbers[..numbers.size].has(catalog.number(position)) == has_node(nodes, position)
        }
      }

      prove are_apart(nodes, nodes.size, fresh)
      prove every i in 0..nodes.size {
        before.at(nodes[i].position()) != 0 or is_among(nodes, fresh, i)
      } by {
        first = numbers.find(numbers[i]) else i
        prove first <= i
          and numbers[first] == numbers[i]
          and not numbers[..first].has(numbers[first])
      }
    }
  }
}
