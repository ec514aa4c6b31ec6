// The rules in NOTES.md about settling, which `settle` claims. In this file, `exports` has no
// repeats, and `named` has the row that each decision names.

part proofs/settling_rules

import ./decisions { Decision, share_no_source, winner_on }
import ./exports { Export, Record, have_distinct_names, is_later, position_of }
import ./history { Disagreement, Entry, History, Source, reports_what_is_missing }
import ./period { fully_covers }
import ./rules { has_source, keeps_each_row }
import ./settlement { Dropped, Settlement }
import ./timing { has_vanished, is_late_arrival }

// Rule 11.
pub spec fn keeps_or_drops_each_entry<Row: Record>(settled: Settlement<Row>) -> Bool {
  are_split(settled.history.entries.size, settled.kept, settled.dropped)
}

// Each index below `size` is in just one of the lists. They ascend, and have no other indexes.
pub spec fn are_split(size: Int, kept: [Size], dropped: [Dropped]) -> Bool {
  (every nth in 1..kept.size { kept[nth - 1] < kept[nth] })
    and (every nth in 1..dropped.size { dropped[nth - 1].entry_index < dropped[nth].entry_index })
    and (every one in dropped { one.entry_index < size })
    and every at: Size {
      kept.has(at) == (at < size and every one in dropped { one.entry_index != at })
    }
}

pub spec fn drops_what_it_should<Row: Record>(
  exports: [Export<Row>],
  decisions: [Decision],
  named: [Source],
  withdraw_final: Bool,
  settled: Settlement<Row>,
) -> Bool {
  (every at in settled.kept {
    has_no_reason(exports, decisions, named, withdraw_final, settled.history, at)
  })
    and every one in settled.dropped {
      has_true_reason(exports, decisions, named, withdraw_final, settled.history, one)
    }
}

pub spec fn has_no_reason<Row: Record>(
  exports: [Export<Row>],
  decisions: [Decision],
  named: [Source],
  withdraw_final: Bool,
  history: History<Row>,
  at: Int,
) -> Bool {
  entry = history.entries.get(at) else return false
  match winner_on(entry, named) {
    some(nth) => decisions.get(nth) is some(winner) and winner.action is :keep
    none => first_to_withdraw(exports, history, withdraw_final, at, history.disagreements) is none
  }
}

pub spec fn has_true_reason<Row: Record>(
  exports: [Export<Row>],
  decisions: [Decision],
  named: [Source],
  withdraw_final: Bool,
  history: History<Row>,
  dropped: Dropped,
) -> Bool {
  at = dropped.entry_index
  entry = history.entries.get(at) else return false
  match dropped.reason {
    :decision(nth) => winner_on(entry, named) == nth
      and decisions.get(nth) is some(winner)
      and winner.action is :drop
    :withdrawn(name) => winner_on(entry, named) is none
      and first_to_withdraw(exports, history, withdraw_final, at, history.disagreements) == name
  }
}

// The export in the first of these reports that withdraws the entry.
pub spec fn first_to_withdraw<Row: Record>(
  exports: [Export<Row>],
  history: History<Row>,
  withdraw_final: Bool,
  at: Int,
  reports: [Disagreement],
) -> Text? {
  nth = try reports.find_where(
    report => report.entry_index == at and withdraws(exports, history, withdraw_final, report)
  )
  reports[nth].export_name
}

spec fn withdraws<Row: Record>(
  exports: [Export<Row>],
  history: History<Row>,
  withdraw_final: Bool,
  report: Disagreement,
) -> Bool {
  has_vanished(exports, history, report)
    and (withdraw_final or history.entries[report.entry_index].row.is_provisional())
    and not history.unconfirmed_pairs.has(report.entry_index)
}

pub spec fn lists_what_is_open<Row: Record>(
  exports: [Export<Row>],
  named: [Source],
  settled: Settlement<Row>,
) -> Bool {
  settled.open == settled.history.disagreements.filter(
    report => is_open(exports, named, settled.history, settled.kept, report)
  )
}

pub spec fn is_open<Row: Record>(
  exports: [Export<Row>],
  named: [Source],
  history: History<Row>,
  kept: [Size],
  report: Disagreement,
) -> Bool {
  entry = history.entries.get(report.entry_index) else return false
  kept.has(report.entry_index)
    and winner_on(entry, named) is none
    and not is_late_arrival(exports, history, report)
}

// Rule 12. This goes by the exports' periods and the entry's sources, so that it doesn't trust the
// disagreements or the rules above.
pub spec fn may_be_dropped<Row: Record>(
  exports: [Export<Row>],
  decisions: [Decision],
  named: [Source],
  withdraw_final: Bool,
  entry: Entry<Row>,
) -> Bool {
  is_final = not entry.row.is_provisional()
  is_asked_for = any nth, source in named {
    decisions.get(nth) is some(decision)
      and decision.action is :drop
      and entry.sources.has(source)
      and not (is_final and source.is_provisional)
  }

  is_asked_for
    or ((withdraw_final or not is_final)
      and any at in 0..exports.size { shows_it_is_gone(exports, at, entry) })
}

spec fn shows_it_is_gone<Row: Record>(exports: [Export<Row>], at: Int, entry: Entry<Row>) -> Bool {
  lacking = exports.get(at) else return false
  fully_covers(lacking.period, entry.row.date().day_number()) and every other, given in exports {
    is_later(exports, at, other)
      or every source in entry.sources { source.export_name != given.name }
  }
}
