// The caller's decisions to keep or drop rows, and which entry each one falls on.

import ./exports { Export, Record, first_copies_by_name }
import ./history { Entry, Source }

// Keeps or drops the entry that has this row as a source. The index counts from 0. An entry's own
// index changes as exports are added, so it couldn't be saved, and this can.
pub data Decision { export_name: Text, row_index: Int, action: Action }

pub type Action = keep | drop

// A decision names an export that wasn't given, or a row that its export doesn't have.
pub data UnknownRow { export_name: Text, row_index: Int }

UnknownRow is Shown {
  fn text(self) -> LogLine {
    "a decision names row {@row_index} of {@export_name}, and no such row was given"
  }
}

// Returns the row that each decision names, as the history's sources have it.
pub fn named_sources<Row: Record>(
  exports: [Export<Row>],
  distinct: [Export<Row>],
  decisions: [Decision],
) -> List<Source> fails UnknownRow {
  first_copies = first_copies_by_name(exports, distinct)

  var named = List<Source>()
  for decision in decisions {
    Decision { export_name, row_index, .. } = decision
    at = first_copies.get(export_name) else fail UnknownRow { export_name, row_index }
    row = distinct[at].rows.get(row_index) else fail UnknownRow { export_name, row_index }
    named.push(Source {
      export_name: distinct[at].name,
      row_index,
      is_provisional: row.is_provisional(),
    })
  }

  named
}

pub data Rulings {
  // The index of the winning decision, by the index of its entry.
  winners: Map<Size, Size>,
  // The indexes of the lapsed decisions, in ascending order.
  lapsed: List<Size>,
}

pub fn rulings_on<Row: Record>(entries: [Entry<Row>], named: [Source]) -> Rulings {
  holders = find_holders(entries, Set.of(named))

  var winners = Map<Size, Size>(), lapsed = List<Size>()
  for nth, source in named {
    at = holders[source]
    is_replaced = source.is_provisional and not entries[at].row.is_provisional()
    if is_replaced { lapsed.push(nth) } else { winners[at] = nth }
  }

  Rulings { winners, lapsed }
}

// Returns the index of the entry that has each of the wanted sources.
fn find_holders<Row: Record>(entries: [Entry<Row>], wanted: Set<Source>) -> Map<Source, Size> {
  var holders = Map<Source, Size>()
  for at, entry in entries {
    for source in entry.sources {
      if wanted.has(source) { holders[source] = at }
    }
  }

  holders
}
