// The rules in NOTES.md about entries, in terms of only what the caller passes in and gets back.
// `join` claims each of them. In this file, `exports` has no repeats.

import ./exports { Export, Record, is_largest_count, look_alike }
import ./history { Entry, Source }
import ./pairing { Window, may_become }

// Rule 2. Each row of each export is a source of exactly one entry, and there are no other sources.
pub spec fn keeps_each_row<Row: Record>(exports: [Export<Row>], entries: [Entry<Row>]) -> Bool {
  (every given in exports {
    every at in 0..given.rows.size {
      entries.count(entry => has_source(entry, given.name, at)) == 1
    }
  }) and every entry in entries { has_true_sources(exports, entry) }
}

pub spec fn has_source<Row: Record>(entry: Entry<Row>, export_name: Str, row_index: Int) -> Bool {
  any source in entry.sources {
    source.export_name == export_name and source.row_index == row_index
  }
}

pub spec fn has_true_sources<Row: Record>(exports: [Export<Row>], entry: Entry<Row>) -> Bool {
  every source in entry.sources {
    source_row(exports, source) is some(row) and source.is_provisional == row.is_provisional()
  }
}

pub spec fn source_row<Row: Record>(exports: [Export<Row>], source: Source) -> Row? {
  at = try exports.find_where(given => given.name == source.export_name)
  exports[at].rows.get(source.row_index)
}

// Rule 3.
pub spec fn keeps_twins_apart<Row: Record>(entry: Entry<Row>) -> Bool {
  entry.sources.all_distinct(source => source.export_name)
}

// Rule 4. A provisional row is counted in the same way, if the entries that replaced it are
// included.
pub spec fn counts_overlap_once<Row: Record>(
  exports: [Export<Row>],
  entries: [Entry<Row>],
) -> Bool {
  every row: Row {
    count = entries.count(entry => has_source_like(exports, entry, row))
    is_largest_count(exports, row, count)
      and (row.is_provisional() or count == entries.count(entry => look_alike(entry.row, row)))
  }
}

pub spec fn has_source_like<Row: Record>(
  exports: [Export<Row>],
  entry: Entry<Row>,
  row: Row,
) -> Bool {
  any source in entry.sources { is_like(exports, source, row) }
}

pub spec fn is_like<Row: Record>(exports: [Export<Row>], source: Source, row: Row) -> Bool {
  source_row(exports, source) is some(listed) and look_alike(listed, row)
}

// Rule 6. An entry shows one of its sources. Each of the others looks like that one, or like a
// single provisional source that may become it.
pub spec fn merges_only_matches<Row: Record>(
  exports: [Export<Row>],
  entry: Entry<Row>,
  window: Window,
) -> Bool {
  is_unpaired = every source in entry.sources { is_like(exports, source, entry.row) }
  is_paired = any source in entry.sources {
    source_row(exports, source) is some(replaced) and has_replaced(exports, entry, replaced, window)
  }

  (is_unpaired or is_paired)
    and any source in entry.sources { source_row(exports, source) == entry.row }
}

pub spec fn has_replaced<Row: Record>(
  exports: [Export<Row>],
  entry: Entry<Row>,
  replaced: Row,
  window: Window,
) -> Bool {
  may_become(replaced, entry.row, window) and every source in entry.sources {
    is_like(exports, source, entry.row) or is_like(exports, source, replaced)
  }
}
