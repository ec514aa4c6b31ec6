// Joins overlapping exports of records that have no identifiers. It removes the overlap, and keeps
// the rows that really did happen twice.

pub module

import ./src/decisions as deciding
import ./src/exports as input
import ./src/gaps
import ./src/history
import ./src/order
import ./src/overlap
import ./src/pairing
import ./src/period
import ./src/rules
import ./src/settlement
import ./src/settling_rules

pub trait Record = input.Record
pub type Export<Row> = input.Export<Row>
pub type Period = period.Period
pub type Window = pairing.Window
pub type Decision = deciding.Decision
pub type Action = deciding.Action

pub type History<Row> = history.History<Row>
pub type Entry<Row> = history.Entry<Row>
pub type Source = history.Source
pub type Gap = gaps.Gap
pub type Disagreement = history.Disagreement
pub type DisagreementKind = history.DisagreementKind

pub type Settlement<Row> = settlement.Settlement<Row>
pub type Dropped = settlement.Dropped
pub type DropReason = settlement.DropReason

pub type BackwardPeriod = period.BackwardPeriod
pub type NameClash = input.NameClash
pub type UnknownRow = deciding.UnknownRow

// Joins exports into one history. Give the oldest download first, since an earlier export's final
// rows don't replace a later one's provisional rows. The rows of an export may be in any order.
//
// A row is shown as it is in the export that has the most of its look-alikes. If several have as
// many, that's the one taken last.
//
// With `in_date_order`, the exports are taken by last day instead, then with one that ends partway
// first, and then by name. Of two that are the same, the first one given still counts.
pub fn join<Row: Record>(
  exports: [Export<Row>],
  window: Window = Window {},
  in_date_order: Bool = false,
) -> History<Row> fails NameClash {
  spec counted = order.in_order(input.first_of_each(exports), in_date_order)

  claim fails == input.has_name_clash(exports)
  claim if succeeds {
    gaps.are_gaps_of(result.gaps, exports.map(given => given.period))
  }

  claim if succeeds { rules.keeps_each_row(counted, result.entries) }
  claim if succeeds { result.entries.all(entry => rules.keeps_twins_apart(entry)) }
  claim if succeeds { rules.counts_overlap_once(counted, result.entries) }
  claim if succeeds {
    result.entries.all(entry => rules.keeps_lasting_fields_apart(counted, entry))
  }

  claim if succeeds {
    result.entries.all(entry => rules.merges_only_matches(counted, entry, window))
  }

  claim if succeeds { history.reports_what_is_missing(result, counted) }
  claim if succeeds { rules.reports_each_shortfall(counted, result, window) }
  claim if succeeds {
    rules.lists_unconfirmed_pairs(counted, result.entries, result.unconfirmed_pairs)
  }

  claim if succeeds {
    result.entries.all(entry => rules.replaces_no_later_row(counted, entry))
  }

  distinct = order.in_order(input.without_repeats(exports), in_date_order)
  joined = join_distinct(distinct, window)
  proof rules.no_shortfall_is_hidden(distinct, joined, window)
  proof gaps.same_periods_same_gaps(
    joined.gaps,
    distinct.map(given => given.period),
    exports.map(given => given.period),
  )
  joined
}

// Joins exports as `join` does, and says which entries count. A provisional entry is withdrawn if
// it's missing from an export that's later than all that list it, and with `withdraw_final`, so is
// a final one that isn't an unconfirmed pair. Decisions overrule that, and of those on one entry
// that haven't lapsed, the last wins.
pub fn settle<Row: Record>(
  exports: [Export<Row>],
  window: Window = Window {},
  decisions: [Decision] = [],
  withdraw_final: Bool = false,
  in_date_order: Bool = false,
) -> Settlement<Row> fails NameClash | UnknownRow {
  spec firsts = input.first_of_each(exports)
  spec counted = order.in_order(firsts, in_date_order)
  spec rows = decisions.filter_map(decision => deciding.named_source(exports, firsts, decision))

  claim (fails NameClash) == input.has_name_clash(exports)
  claim if fails UnknownRow(unknown) {
    deciding.is_first_unknown(exports, firsts, decisions, unknown)
  }

  claim if succeeds { rows.size == decisions.size }
  claim if succeeds and join(exports, window, in_date_order) returns alone {
    result.history == alone
  }

  claim if succeeds { settling_rules.keeps_or_drops_each_entry(result) }
  claim if succeeds {
    settling_rules.drops_what_it_should(counted, decisions, rows, withdraw_final, result)
  }

  claim if succeeds { settling_rules.lists_what_is_open(counted, rows, result) }
  claim if succeeds {
    deciding.lists_lapsed(result.history.entries, rows, result.lapsed)
  }

  claim if succeeds {
    every dropped in result.dropped {
      entry = result.history.entries[dropped.entry_index]
      settling_rules.may_be_dropped(counted, decisions, rows, withdraw_final, entry)
    }
  }

  as_given = input.without_repeats(exports)
  named = deciding.named_sources(exports, as_given, decisions)
  distinct = order.in_order(as_given, in_date_order)
  joined = join_distinct(distinct, window)
  prove named == rows
  proof settling_rules.each_source_has_one_entry(distinct, joined.entries)
  settled = settlement.settlement_of(distinct, joined, decisions, named, withdraw_final)
  prove every dropped in settled.dropped {
    settling_rules.may_be_dropped(
      distinct,
      decisions,
      named,
      withdraw_final,
      settled.history.entries[dropped.entry_index],
    )
  } by {
    settling_rules.drop_has_a_cause(
      distinct, decisions, named, withdraw_final, settled.history, dropped,
    )
  }

  settled
}

fn join_distinct<Row: Record>(distinct: [Export<Row>], window: Window) -> History<Row> {
  var events = overlap.find_events(distinct)
  pairing.replace_provisional(distinct, edit events, window)
  history.history_of(distinct, events, proof_only(window))
}
