// Decides which entries of a history count toward a total, and which disagreements are left.

import ./decisions { Decision, Rulings, lists_lapsed, rulings_on, share_no_source, winner_on }
import ./exports { Export, Record, have_distinct_names }
import ./history { Disagreement, History, Source }
import ./settling_rules as rules
import ./timing { Timing, are_timings_of, timings_of }

pub data Settlement<Row> {
  // Exactly what `join` gives, so it still has the dropped entries and every disagreement.
  history: History<Row>,
  // The indexes, in ascending order, of the entries that aren't dropped.
  kept: List<Size>,
  // In ascending order of entry.
  dropped: List<Dropped>,
  // The disagreements that still need a decision, in the history's order.
  open: List<Disagreement>,
  // The indexes, in ascending order, of the decisions that had no effect because they name a
  // provisional row which has been replaced.
  lapsed: List<Size>,
}

// Returns the rows to add up, in the history's order.
pub fn Settlement.kept_rows<Row: Copy>(self) -> List<Row> {
  @kept.map(at => @history.entries[at].row)
}

pub data Dropped { entry_index: Size, reason: DropReason }

pub type DropReason = decision(index: Size) | withdrawn(export_name: Text)

// `named` has the row that each of the decisions names.
pub fn settlement_of<Row: Record>(
  exports: [Export<Row>],
  take history: History<Row>,
  decisions: [Decision],
  named: [Source],
  withdraw_final: Bool,
) -> Settlement<Row> {
  spec is_sound = have_distinct_names(exports) and share_no_source((old history).entries)

  claim result.history == old history
  claim rules.keeps_or_drops_each_entry(result)
  claim if is_sound {
    rules.drops_what_it_should(exports, decisions, named, withdraw_final, result)
  }

  claim if is_sound { rules.lists_what_is_open(exports, named, result) }
  claim if is_sound { lists_lapsed(result.history.entries, named, result.lapsed) }

  Rulings { winners, lapsed } = rulings_on(history.entries, named)
  timings = timings_of(exports, history)
  withdrawn_by = find_withdrawn(history, timings, withdraw_final, proof_only(exports))

  var kept = List<Size>(), dropped = List<Dropped>()
  for entry_index in 0..history.entries.size {
    invariant rules.are_split(entry_index, kept, dropped)
    invariant if is_sound {
      every at in kept {
        rules.has_no_reason(exports, decisions, named, withdraw_final, history, at)
      }
    }

    invariant if is_sound {
      every one in dropped {
        rules.has_true_reason(exports, decisions, named, withdraw_final, history, one)
      }
    }

    winner = winners.get(entry_index)
    if reason_to_drop(decisions, winner, withdrawn_by[entry_index]) is some(reason) {
      dropped.push(Dropped { entry_index, reason })
    } else {
      kept.push(entry_index)
    }
  }

  var open = List<Disagreement>()
  for nth, report in history.disagreements {
    invariant if is_sound {
      open == history.disagreements[..nth].filter(
        done => rules.is_open(exports, named, history, kept, done)
      )
    }

    is_settled = winners.has(report.entry_index) or withdrawn_by[report.entry_index] is not none
    prove if is_sound {
      rules.is_open(exports, named, history, kept, report)
        == (not is_settled and timings[nth] is not :late_arrival)
    }

    if not is_settled and timings[nth] is not :late_arrival { open.push(report) }
  }

  Settlement { history, kept, dropped, open, lapsed }
}

fn reason_to_drop(decisions: [Decision], winner: Size?, withdrawn_by: Text?) -> DropReason? {
  nth = winner else return :withdrawn(try withdrawn_by)
  match decisions[nth].action {
    :keep => none
    :drop => :decision(nth)
  }
}

// Returns, for each entry, the name of the first export that withdraws it.
fn find_withdrawn<Row: Record>(
  history: History<Row>,
  timings: [Timing],
  withdraw_final: Bool,
  exports: ProofOnly<[Export<Row>]>,
) -> List<Text?> {
  spec is_sound = are_timings_of(exports, history, timings)

  claim result.size == history.entries.size
  claim if is_sound {
    every at, name in result {
      name == rules.first_to_withdraw(exports, history, withdraw_final, at, history.disagreements)
    }
  }

  // One of these may stand for a second row, which the later export says nothing about.
  unconfirmed = Set.of(history.unconfirmed_pairs)

  var withdrawn_by: List<Text?> = List.filled(history.entries.size, none)
  for nth, report in history.disagreements {
    invariant if is_sound {
      every index, name in withdrawn_by {
        name == rules.first_to_withdraw(
          exports,
          history,
          withdraw_final,
          index,
          history.disagreements[..nth],
        )
      }
    }

    at = report.entry_index
    if timings[nth] is not :vanished or unconfirmed.has(at) or withdrawn_by[at] is not none {
      continue
    }

    if withdraw_final or history.entries[at].row.is_provisional() {
      withdrawn_by[at] = report.export_name
    }
  }

  withdrawn_by
}
