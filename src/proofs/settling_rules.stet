// Shows that a decision falls on just one entry, and that no entry is dropped without cause.

part of settling_rules

pub proof fn each_source_has_one_entry<Row: Record>(exports: [Export<Row>], entries: [Entry<Row>]) {
  require keeps_each_row(exports, entries)

  claim share_no_source(entries)

  prove every at, entry in entries {
    every earlier in 0..at {
      every source in entry.sources { not entries[earlier].sources.has(source) }
    }
  } by {
    given = exports[position_of(exports, source.export_name)]
    row_has_one_entry(entries, given, source.row_index, earlier, at)
  }
}

proof fn row_has_one_entry<Row: Record>(
  entries: [Entry<Row>],
  given: Export<Row>,
  row_index: Int,
  first: Int,
  second: Int,
) {
  require 0 <= first < second < entries.size and 0 <= row_index < given.rows.size
  require every at in 0..given.rows.size {
    entries.count(entry => has_source(entry, given.name, at)) == 1
  }

  claim not (has_source(entries[first], given.name, row_index)
    and has_source(entries[second], given.name, row_index))

  count_two(entries, first, second, entry => has_source(entry, given.name, row_index))
}

proof fn count_two<T: Exact>(items: [T], first: Int, second: Int, is_wanted: fn(T) -> Bool) {
  require 0 <= first < second < items.size

  claim if is_wanted(items[first]) and is_wanted(items[second]) { items.count(is_wanted) >= 2 }
}

pub proof fn drop_has_a_cause<Row: Record>(
  exports: [Export<Row>],
  decisions: [Decision],
  named: [Source],
  withdraw_final: Bool,
  history: History<Row>,
  dropped: Dropped,
) {
  require have_distinct_names(exports) and reports_what_is_missing(history, exports)
  require has_true_reason(exports, decisions, named, withdraw_final, history, dropped)

  spec entry = history.entries[dropped.entry_index]

  claim may_be_dropped(exports, decisions, named, withdraw_final, entry)

  if dropped.reason is :withdrawn(name) {
    report = Disagreement { entry_index: dropped.entry_index, export_name: name, kind: :missing }
    prove history.disagreements.has(report) and withdraws(exports, history, withdraw_final, report)
  }
}
