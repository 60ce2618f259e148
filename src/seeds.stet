// Remembers which seeds a search has met. scope.stet says what the seeds are.
import parallel
import ./arrangement { Arrangement }
import ./flat_table { Table }
import ./marks { Marks }
import ./seed_catalog { SeedCatalog }

const batch_size = 1024

pub type SeedsMet = listed(Table) | numbered(Frozen<SeedCatalog>, Marks)

pub fn SeedsMet.new(catalog: Frozen<SeedCatalog>?) -> SeedsMet {
  seeds = catalog else return :listed(Table.new())
  :numbered(seeds, Marks.new(seeds.size(), 1))
}

pub fn SeedsMet.has(self, seed: Arrangement) -> Bool {
  match self {
    :listed(table) => table.has(seed)
    :numbered(all, marks) => marks.get(all.number_of(seed)) != 0
  }
}

// Adds them all, and returns whether all of them were new.
pub fn SeedsMet.add_all(edit self, seeds: [Arrangement]) -> Bool {
  match edit self {
    :listed(table) => {
      size_before = table.size()
      table.add_all(seeds)
      table.size() == size_before + seeds.size
    }
    :numbered(all, marks) => {
      batches = parallel.map(seeds.chunks(batch_size).list(), batch => all.numbers_of(batch))
      var new_count = 0
      for numbers in batches { new_count += marks.add_all(numbers, 1).size }
      new_count == seeds.size
    }
  }
}

// This is only for seeds that have a catalog.
pub inline fn SeedsMet.marks(self) -> edit Marks {
  match edit self {
    :numbered(_, marks) => marks
    :listed(_) => panic("seeds without a catalog have no numbers")
  }
}
