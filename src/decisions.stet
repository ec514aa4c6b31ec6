// The caller's decisions to keep or drop rows, and which entry each one falls on.

import ./exports { Export, Record, are_distinct_of, first_copies_by_name, first_copy_of }
import ./history { Entry, Source }

// Keeps or drops the entry that has this row as a source. The index counts from 0. An entry's own
// index changes as exports are added, so it couldn't be saved, and this can.
pub data Decision { export_name: Text, row_index: Int, action: Action }

pub type Action = keep | drop

// A decision names an export that wasn't given, or a row that its export doesn't have.
pub data UnknownRow { export_name: Text, row_index: Int }

UnknownRow is Shown {
  fn text(self) -> LogLine {
    "a decision names row {@row_index} of {@export_name}, and no such row was given"
  }
}

// Returns the row that each decision names, as the history's sources have it.
pub fn named_sources<Row: Record>(
  exports: [Export<Row>],
  distinct: [Export<Row>],
  decisions: [Decision],
) -> List<Source> fails UnknownRow {
  spec is_sound = are_distinct_of(distinct, exports)

  claim if is_sound and succeeds {
    result.size == decisions.size and every nth, decision in decisions {
      named_source(exports, distinct, decision) == result[nth]
    }
  }

  claim if is_sound and fails UnknownRow(unknown) {
    is_first_unknown(exports, distinct, decisions, unknown)
  }

  first_copies = first_copies_by_name(exports, distinct)

  var named = List<Source>()
  for nth, decision in decisions {
    invariant named.size == nth
    invariant if is_sound {
      every done in 0..nth {
        named_source(exports, distinct, decisions[done]) == named[done]
      }
    }

    Decision { export_name, row_index, .. } = decision
    at = first_copies.get(export_name) else fail UnknownRow { export_name, row_index }
    row = distinct[at].rows.get(row_index) else fail UnknownRow { export_name, row_index }
    named.push(Source {
      export_name: distinct[at].name,
      row_index,
      is_provisional: row.is_provisional(),
    })
  }

  named
}

pub data Rulings {
  // The index of the winning decision, by the index of its entry.
  winners: Map<Size, Size>,
  // The indexes of the lapsed decisions, in ascending order.
  lapsed: List<Size>,
}

pub fn rulings_on<Row: Record>(entries: [Entry<Row>], named: [Source]) -> Rulings {
  claim if share_no_source(entries) {
    every at, entry in entries { result.winners.get(at) == winner_on(entry, named) }
  }

  claim if share_no_source(entries) { lists_lapsed(entries, named, result.lapsed) }

  holders = find_holders(entries, Set.of(named))

  var winners = Map<Size, Size>(), lapsed = List<Size>()
  for nth, source in named {
    invariant if share_no_source(entries) {
      every index, entry in entries { winners.get(index) == winner_on(entry, named[..nth]) }
    }

    invariant every later in 1..lapsed.size { lapsed[later - 1] < lapsed[later] }
    invariant every done in lapsed { done < nth }
    invariant if share_no_source(entries) {
      every done: Size {
        lapsed.has(done) == (done < nth and has_lapsed(entries, named[done]))
      }
    }

    at = holders[source]
    is_replaced = source.is_provisional and not entries[at].row.is_provisional()
    if is_replaced { lapsed.push(nth) } else { winners[at] = nth }
  }

  Rulings { winners, lapsed }
}

// Returns the index of the entry that has each of the wanted sources.
fn find_holders<Row: Record>(entries: [Entry<Row>], wanted: Set<Source>) -> Map<Source, Size> {
  claim every source, at in result { at < entries.size and entries[at].sources.has(source) }

  var holders = Map<Source, Size>()
  for at, entry in entries {
    for source in entry.sources {
      if wanted.has(source) { holders[source] = at }
    }
  }

  holders
}

// The row that a decision names, in the first copy of its export.
pub spec fn named_source<Row: Record>(
  exports: [Export<Row>],
  distinct: [Export<Row>],
  decision: Decision,
) -> Source? {
  first = distinct[try first_copy_of(exports, distinct, decision.export_name)]
  row = try first.rows.get(decision.row_index)
  Source {
    export_name: first.name,
    row_index: decision.row_index,
    is_provisional: row.is_provisional(),
  }
}

pub spec fn is_first_unknown<Row: Record>(
  exports: [Export<Row>],
  distinct: [Export<Row>],
  decisions: [Decision],
  unknown: UnknownRow,
) -> Bool {
  nth = decisions.find_where(decision => named_source(exports, distinct, decision) is none)
    else return false
  unknown.export_name == decisions[nth].export_name
    and unknown.row_index == decisions[nth].row_index
}

// The index of the last decision on the entry that hasn't lapsed.
pub spec fn winner_on<Row: Record>(entry: Entry<Row>, named: [Source]) -> Int? {
  claim if result is some(nth) { 0 <= nth < named.size and applies_to(entry, named[nth]) }

  last = try named.last()
  if applies_to(entry, last) { named.size - 1 } else { winner_on(entry, named[..named.size - 1]) }
}

spec fn applies_to<Row: Record>(entry: Entry<Row>, source: Source) -> Bool {
  entry.sources.has(source) and (entry.row.is_provisional() or not source.is_provisional)
}

// The list has just the lapsed decisions, in ascending order, each once.
pub spec fn lists_lapsed<Row: Record>(
  entries: [Entry<Row>],
  named: [Source],
  listed: [Size],
) -> Bool {
  (every nth in 1..listed.size { listed[nth - 1] < listed[nth] }) and every nth: Size {
    listed.has(nth) == (nth < named.size and has_lapsed(entries, named[nth]))
  }
}

spec fn has_lapsed<Row: Record>(entries: [Entry<Row>], source: Source) -> Bool {
  source.is_provisional
    and any entry in entries { entry.sources.has(source) and not entry.row.is_provisional() }
}

pub spec fn share_no_source<Row: Record>(entries: [Entry<Row>]) -> Bool {
  every at, entry in entries {
    every other_at, other in entries {
      at == other_at or every source in entry.sources { not other.sources.has(source) }
    }
  }
}
