// The rules in NOTES.md about entries, in terms of only what the caller passes in and gets back.
// `join` claims each of them. In this file, `exports` has no repeats.

part proofs/rules

import ./exports {
  Export, Record, count_like, have_distinct_names, is_largest_count, is_later, look_alike,
}
import ./history { Disagreement, Entry, History, Source, reports_what_is_missing }
import ./pairing { Window, may_become }
import ./period { fully_covers }
import ./proofs/counting { count_by_holder, count_in_step, is_wanted_at }

// Rule 2. Each row of each export is a source of exactly one entry, and there are no other sources.
pub spec fn keeps_each_row<Row: Record>(exports: [Export<Row>], entries: [Entry<Row>]) -> Bool {
  (every given in exports {
    every at in 0..given.rows.size {
      entries.count(entry => has_source(entry, given.name, at)) == 1
    }
  }) and every entry in entries { has_true_sources(exports, entry) }
}

pub spec fn has_source<Row: Record>(entry: Entry<Row>, export_name: Str, row_index: Int) -> Bool {
  any source in entry.sources {
    source.export_name == export_name and source.row_index == row_index
  }
}

pub spec fn has_true_sources<Row: Record>(exports: [Export<Row>], entry: Entry<Row>) -> Bool {
  every source in entry.sources {
    source_row(exports, source) is some(row) and source.is_provisional == row.is_provisional()
  }
}

pub spec fn source_row<Row: Record>(exports: [Export<Row>], source: Source) -> Row? {
  at = try exports.find_where(given => given.name == source.export_name)
  exports[at].rows.get(source.row_index)
}

// Rule 3.
pub spec fn keeps_twins_apart<Row: Record>(entry: Entry<Row>) -> Bool {
  entry.sources.all_distinct(source => source.export_name)
}

// Rule 4. A provisional row is counted in the same way, if the entries that replaced it are
// included.
pub spec fn counts_overlap_once<Row: Record>(
  exports: [Export<Row>],
  entries: [Entry<Row>],
) -> Bool {
  every row: Row {
    count = entries.count(entry => has_source_like(exports, entry, row))
    is_largest_count(exports, row, count)
      and (row.is_provisional() or count == entries.count(entry => look_alike(entry.row, row)))
  }
}

pub spec fn has_source_like<Row: Record>(
  exports: [Export<Row>],
  entry: Entry<Row>,
  row: Row,
) -> Bool {
  any source in entry.sources { is_like(exports, source, row) }
}

pub spec fn is_like<Row: Record>(exports: [Export<Row>], source: Source, row: Row) -> Bool {
  source_row(exports, source) is some(listed) and look_alike(listed, row)
}

// Rule 5, by counting rows, so that it doesn't trust any entry's sources.
pub spec fn reports_each_shortfall<Row: Record>(
  exports: [Export<Row>],
  joined: History<Row>,
  window: Window,
) -> Bool {
  every given in exports {
    every row: Row {
      if fully_covers(given.period, row.date().day_number()) {
        reports_shortfall(exports, joined, window, given, row)
      }
    }
  }
}

// An export gets a report for each time that it lacks the row, compared with the export that has it
// most often. It's let off at most one for each of its own rows that may become this row, and one
// for each entry that this row may become.
spec fn reports_shortfall<Row: Record>(
  exports: [Export<Row>],
  joined: History<Row>,
  window: Window,
  given: Export<Row>,
  row: Row,
) -> Bool {
  accounted_for = count_like(given, row) + times_reported(joined, given.name, row)
  excused = given.rows.count(own => may_become(own, row, window))
    + joined.entries.count(entry => may_become(row, entry.row, window))

  (every other in exports { count_like(other, row) <= accounted_for + excused })
    and any other in exports { accounted_for <= count_like(other, row) }
}

spec fn times_reported<Row: Record>(joined: History<Row>, export_name: Str, row: Row) -> Int {
  range_list(0, joined.entries.size).count(at => is_reported(joined, at, export_name, row))
}

spec fn is_reported<Row: Record>(
  joined: History<Row>,
  at: Int,
  export_name: Str,
  row: Row,
) -> Bool {
  joined.entries.get(at) is some(entry)
    and look_alike(entry.row, row)
    and any report in joined.disagreements {
      report.entry_index == at and report.export_name == export_name and report.kind is :missing
    }
}

// Rule 6. An entry shows one of its sources. Each of the others looks like that one, or like a
// single provisional source that may become it.
pub spec fn merges_only_matches<Row: Record>(
  exports: [Export<Row>],
  entry: Entry<Row>,
  window: Window,
) -> Bool {
  is_unpaired = every source in entry.sources { is_like(exports, source, entry.row) }
  is_paired = any source in entry.sources {
    source_row(exports, source) is some(replaced) and has_replaced(exports, entry, replaced, window)
  }

  (is_unpaired or is_paired)
    and any source in entry.sources { source_row(exports, source) == entry.row }
}

pub spec fn has_replaced<Row: Record>(
  exports: [Export<Row>],
  entry: Entry<Row>,
  replaced: Row,
  window: Window,
) -> Bool {
  may_become(replaced, entry.row, window) and every source in entry.sources {
    is_like(exports, source, entry.row) or is_like(exports, source, replaced)
  }
}

// Rule 9. The list has just the unconfirmed entries, in ascending order, each once.
pub spec fn lists_unconfirmed_pairs<Row: Record>(
  exports: [Export<Row>],
  entries: [Entry<Row>],
  listed: [Size],
) -> Bool {
  (every nth in 1..listed.size { listed[nth - 1] < listed[nth] }) and every at: Size {
    listed.has(at) == (at < entries.size and is_unconfirmed(exports, entries[at]))
  }
}

// Whether the entry replaced a provisional row, and no export that lists its final row fully covers
// the provisional row's date.
pub spec fn is_unconfirmed<Row: Record>(exports: [Export<Row>], entry: Entry<Row>) -> Bool {
  not entry.row.is_provisional() and any source in entry.sources {
    source_row(exports, source) is some(replaced)
      and replaced.is_provisional()
      and every given in exports {
        not (lists_final_row(given, entry)
          and fully_covers(given.period, replaced.date().day_number()))
      }
  }
}

pub spec fn lists_final_row<Row: Record>(given: Export<Row>, entry: Entry<Row>) -> Bool {
  any source in entry.sources {
    source.export_name == given.name and not source.is_provisional
  }
}

// Rule 10. No export that's later than the first to list the entry's final row lists it as
// provisional.
pub spec fn replaces_no_later_row<Row: Record>(exports: [Export<Row>], entry: Entry<Row>) -> Bool {
  first = exports.find_where(given => lists_final_row(given, entry)) else return true
  every at, given in exports {
    not (is_later(exports, at, first) and lists_provisional_row(given, entry))
  }
}

pub spec fn lists_provisional_row<Row: Record>(given: Export<Row>, entry: Entry<Row>) -> Bool {
  any source in entry.sources { source.export_name == given.name and source.is_provisional }
}

// The last part of rule 4. This doesn't go by `look_alike`, so that it holds whatever that says.
pub spec fn keeps_lasting_fields_apart<Row: Record>(
  exports: [Export<Row>],
  entry: Entry<Row>,
) -> Bool {
  every one in entry.sources {
    every other in entry.sources {
      if source_row(exports, one) is some(a) and source_row(exports, other) is some(b) {
        a.is_provisional() != b.is_provisional() or a.lasting_fields() == b.lasting_fields()
      }
    }
  }
}

// Rules 2, 3, 4, 6 and 10 together.
pub spec fn are_obeyed<Row: Record>(
  exports: [Export<Row>],
  entries: [Entry<Row>],
  window: Window,
) -> Bool {
  keeps_each_row(exports, entries)
    and counts_overlap_once(exports, entries)
    and every entry in entries {
      keeps_twins_apart(entry)
        and merges_only_matches(exports, entry, window)
        and replaces_no_later_row(exports, entry)
        and keeps_lasting_fields_apart(exports, entry)
    }
}
