// What the caller gets back: one history, the sources of each row, and what needs a second look.

import ./coverage { Coverage }
import ./disagreements { find_missing, find_outside_period, is_truly_missing }
import ./entries { are_events_of, entries_obey_the_rules, entries_of, put_in_order }
import ./exports { Export, Record, have_distinct_names }
import ./gaps { Gap, are_gaps_of, find_gaps }
import ./overlap { Event, accounts_for_every_row }
import ./pairing { Window }
import ./possible_repeats { find_possible_repeats }
import ./rules
import ./unconfirmed { find_unconfirmed }

pub data History<Row> {
  // In order of date.
  entries: List<Entry<Row>>,
  // The days that no export fully covers, between the first that any covers and the last.
  gaps: List<Gap>,
  // In order of kind, then of entry, and then of export.
  disagreements: List<Disagreement>,
  // The indexes of entries that may each stand for several rows, because they were merged from
  // different parts of a day that no export fully covers.
  possible_repeats: List<Size>,
  // The indexes, in ascending order, of entries that replaced a provisional row whose date isn't
  // fully covered by any export that lists the final one. Each may be two things.
  unconfirmed_pairs: List<Size>,
}

// One thing that happened. Its sources are in the order in which their exports were taken, and
// include any provisional rows that it replaced.
pub data Entry<Row> { row: Row, sources: List<Source> }

// Whether this export lists the entry, in its final form or a provisional one. An export that was
// left out as a repeat lists nothing.
pub fn Entry.is_from(self, export_name: Str) -> Bool {
  @sources.any(source => source.export_name == export_name)
}

// A row of an export. The index counts from 0.
pub data Source { export_name: Text, row_index: Size, is_provisional: Bool }

// An export that's at odds with the entry at this index.
pub data Disagreement { entry_index: Size, export_name: Text, kind: DisagreementKind }

// :missing means that the export fully covers the entry's date, and doesn't list it in any form.
// :outside_period means that the export lists it, on a date that isn't in the export's period.
pub type DisagreementKind = missing | outside_period

pub fn history_of<Row: Record>(
  exports: [Export<Row>],
  take events: List<Event>,
  window: ProofOnly<Window>,
) -> History<Row> {
  // Nobody would notice a lost row, so a bug that loses one has to panic. This stays beside the
  // proofs, which only cover the types of row that they're run for.
  require accounts_for_every_row(exports, events)

  spec is_sound = have_distinct_names(exports) and are_events_of(exports, old events, window)

  claim if is_sound { rules.are_obeyed(exports, result.entries, window) }
  claim if is_sound {
    rules.lists_unconfirmed_pairs(exports, result.entries, result.unconfirmed_pairs)
  }

  claim reports_what_is_missing(result, exports)
  claim are_gaps_of(result.gaps, exports.map(given => given.period))

  put_in_order(exports, edit events, window)
  entries = entries_of(exports, events)
  prove if is_sound { rules.are_obeyed(exports, entries, window) } by {
    entries_obey_the_rules(exports, events, entries, window)
  }

  covered = Coverage(exports.map(given => given.period))
  History {
    gaps: find_gaps(covered),
    disagreements: find_missing(exports, entries) + find_outside_period(exports, events),
    possible_repeats: find_possible_repeats(exports, covered.whole, events),
    unconfirmed_pairs: find_unconfirmed(exports, events),
    entries,
  }
}

// Each entry is reported as missing from exactly the exports that fully cover its date and aren't
// among its sources.
pub spec fn reports_what_is_missing<Row: Record>(
  history: History<Row>,
  exports: [Export<Row>],
) -> Bool {
  every report: Disagreement {
    if report.kind is :missing {
      history.disagreements.has(report) == is_truly_missing(exports, history.entries, report)
    }
  }
}
