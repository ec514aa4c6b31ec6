// Shows that if the other rules are obeyed, no merge or pair can hide a missing row.

part of rules

pub proof fn no_shortfall_is_hidden<Row: Record>(
  exports: [Export<Row>],
  joined: History<Row>,
  window: Window,
) {
  require have_distinct_names(exports) and are_obeyed(exports, joined.entries, window)
  require reports_what_is_missing(joined, exports)

  claim reports_each_shortfall(exports, joined, window)

  prove every given in exports {
    every row: Row {
      if fully_covers(given.period, row.date().day_number()) {
        reports_shortfall(exports, joined, window, given, row)
      }
    }
  } by {
    lacked_entries_are_reported(exports, joined, given, row)
    shortfall_is_reported(exports, joined, window, given, row)
  }
}

// The index of the entry's row in this export, or -1 if it has none.
spec fn row_index_in<Row: Record>(entry: Entry<Row>, export_name: Str) -> Int {
  claim if result == -1 {
    every source in entry.sources { source.export_name != export_name }
  } else {
    has_source(entry, export_name, result)
  }

  claim if keeps_twins_apart(entry) {
    every source in entry.sources {
      source.export_name != export_name or source.row_index == result
    }
  }

  found = entry.sources.first_where(source => source.export_name == export_name) else return -1
  found.row_index
}

spec fn is_lacked<Row: Record>(entry: Entry<Row>, given: Export<Row>, row: Row) -> Bool {
  look_alike(entry.row, row) and row_index_in(entry, given.name) == -1
}

spec fn is_listed_as<Row: Record>(
  entry: Entry<Row>,
  given: Export<Row>,
  is_wanted: fn(Row) -> Bool,
) -> Bool {
  is_wanted_at(given.rows, row_index_in(entry, given.name), is_wanted)
}

proof fn lacked_entries_are_reported<Row: Record>(
  exports: [Export<Row>],
  joined: History<Row>,
  given: Export<Row>,
  row: Row,
) {
  require reports_what_is_missing(joined, exports)
  require exports.has(given) and fully_covers(given.period, row.date().day_number())

  claim times_reported(joined, given.name, row)
    == joined.entries.count(entry => is_lacked(entry, given, row))

  prove every entry_index, entry in joined.entries {
    is_reported(joined, entry_index, given.name, row) == is_lacked(entry, given, row)
  } by {
    report = Disagreement { entry_index, export_name: given.name, kind: :missing }
    prove joined.disagreements.has(report) == (row_index_in(entry, given.name) == -1)
  }

  count_in_step(
    range_list(0, joined.entries.size),
    joined.entries,
    at => is_reported(joined, at, given.name, row),
    entry => is_lacked(entry, given, row),
  )
}

proof fn each_row_has_one_entry<Row: Record>(
  exports: [Export<Row>],
  entries: [Entry<Row>],
  given: Export<Row>,
  is_wanted: fn(Row) -> Bool,
) {
  require exports.has(given) and keeps_each_row(exports, entries)
  require every entry in entries { keeps_twins_apart(entry) }

  claim entries.count(entry => is_listed_as(entry, given, is_wanted)) == given.rows.count(is_wanted)

  count_by_holder(entries, given.rows, entry => row_index_in(entry, given.name), is_wanted)
}

// An entry with a source like this row is listed by the export, lacked by it, or part of a pair.
spec fn is_explained<Row: Record>(
  exports: [Export<Row>],
  entry: Entry<Row>,
  window: Window,
  given: Export<Row>,
  row: Row,
) -> Bool {
  accounted_for =
    Int(is_listed_as(entry, given, own => look_alike(own, row))) + Int(is_lacked(entry, given, row))
  excused = Int(is_listed_as(entry, given, own => may_become(own, row, window)))
    + Int(may_become(row, entry.row, window))
  accounted_for <= Int(has_source_like(exports, entry, row)) <= accounted_for + excused
}

proof fn entry_is_explained<Row: Record>(
  exports: [Export<Row>],
  entry: Entry<Row>,
  window: Window,
  given: Export<Row>,
  row: Row,
) {
  require have_distinct_names(exports) and exports.has(given)
  require has_true_sources(exports, entry)
    and keeps_twins_apart(entry)
    and merges_only_matches(exports, entry, window)

  claim is_explained(exports, entry, window, given, row)

  prove every source in entry.sources {
    if source.export_name == given.name {
      source_row(exports, source) == given.rows.get(source.row_index)
    }
  }

  prove if has_source_like(exports, entry, row) {
    look_alike(entry.row, row) or may_become(row, entry.row, window)
  }

  prove every source in entry.sources {
    if look_alike(entry.row, row) and source_row(exports, source) is some(own) {
      look_alike(own, row) or may_become(own, row, window)
    }
  }
}

proof fn shortfall_is_reported<Row: Record>(
  exports: [Export<Row>],
  joined: History<Row>,
  window: Window,
  given: Export<Row>,
  row: Row,
) {
  require have_distinct_names(exports)
    and exports.has(given)
    and are_obeyed(exports, joined.entries, window)
  require times_reported(joined, given.name, row)
    == joined.entries.count(entry => is_lacked(entry, given, row))

  claim reports_shortfall(exports, joined, window, given, row)

  entries = joined.entries
  prove every entry in entries { is_explained(exports, entry, window, given, row) } by {
    entry_is_explained(exports, entry, window, given, row)
  }

  explanations_add_up(exports, entries, window, given, row)
  each_row_has_one_entry(exports, entries, given, own => look_alike(own, row))
  each_row_has_one_entry(exports, entries, given, own => may_become(own, row, window))
}

proof fn explanations_add_up<Row: Record>(
  exports: [Export<Row>],
  entries: [Entry<Row>],
  window: Window,
  given: Export<Row>,
  row: Row,
) {
  require every entry in entries { is_explained(exports, entry, window, given, row) }

  spec accounted_for = entries.count(
    entry => is_listed_as(entry, given, own => look_alike(own, row))
  ) + entries.count(entry => is_lacked(entry, given, row))
  spec excused = entries.count(
    entry => is_listed_as(entry, given, own => may_become(own, row, window))
  ) + entries.count(entry => may_become(row, entry.row, window))

  claim accounted_for
    <= entries.count(entry => has_source_like(exports, entry, row))
    <= accounted_for + excused

  if entries.last() is some(last) {
    explanations_add_up(exports, entries[..entries.size - 1], window, given, row)
  }
}
