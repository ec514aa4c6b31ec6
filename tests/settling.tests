// Checks `settle` on arbitrary exports and decisions, against its rules and a slow model.

import random
import stitch { Decision, Disagreement, Entry, Export, Settlement }
import ./arbitrary { Drawn, Joined, join_drawn }
import ./samples { Payment, decided, withdrawn }

data DrawnDecision { export_pick: u8, row_pick: u8, action: stitch.Action }

// The arguments of a call of settle.
data Call { run: Joined, decisions: List<Decision>, withdraw_final: Bool }

fn Call.new(drawn: Drawn, picks: [DrawnDecision], withdraw_final: Bool) -> Call {
  run = join_drawn(drawn)
  with_rows = run.exports.filter(given => not given.rows.is_empty())
  if with_rows.is_empty() { return Call { run, decisions: [], withdraw_final } }

  decisions = picks.map(pick => {
    given = with_rows[Int(pick.export_pick) % with_rows.size]
    row_index = Int(pick.row_pick) % given.rows.size
    Decision { export_name: given.name, row_index, action: pick.action }
  })

  Call { run, decisions, withdraw_final }
}

fn Call.settle(self) -> Settlement<Payment> {
  stitch.settle(@run.exports, @run.window, @decisions, @withdraw_final)
}

fn Call.is_later(self, name: Str, other_name: Str) -> Bool {
  other = @run.exports.find_where(given => given.name == other_name) else panic("it's an export")
  @run.exports[other + 1..].any(
    given => given.name == name and given.period.last >= @run.exports[other].period.last
  )
}

fn names_source(decision: Decision, entry: Entry<Payment>, is_provisional: Bool) -> Bool {
  Decision { export_name, row_index, .. } = decision
  entry.sources.has(stitch.Source { export_name, row_index, is_provisional })
}

fn Call.withdraws(self, report: Disagreement) -> Bool {
  entry = @run.history.entries[report.entry_index]
  report.kind is :missing
    and (entry.row.is_pending or @withdraw_final)
    and not @run.history.unconfirmed_pairs.has(report.entry_index)
    and entry.sources.all(source => @is_later(report.export_name, source.export_name))
}

fn Call.is_late_arrival(self, report: Disagreement) -> Bool {
  sources = @run.history.entries[report.entry_index].sources
  report.kind is :missing
    and sources.any(source => @is_later(source.export_name, report.export_name))
}

fn Call.winner(self, entry: Entry<Payment>) -> Int? {
  @decisions.find_last_where(decision => names_source(decision, entry, entry.row.is_pending))
}

fn Call.settle_slowly(self) -> Settlement<Payment> {
  history = @run.history
  var model = Settlement { history, kept: [], dropped: [], open: [], lapsed: [] }
  for at, entry in history.entries {
    withdrawals =
      history.disagreements.filter(report => report.entry_index == at and @withdraws(report))
    match (@winner(entry), withdrawals.first()) {
      (some(nth), _) if @decisions[nth].action is :drop => model.dropped.push(decided(at, nth))
      (none, some(report)) => model.dropped.push(withdrawn(at, report.export_name))
      else => model.kept.push(at)
    }
  }

  model.open = history.disagreements.filter(
    report => model.kept.has(report.entry_index)
      and @winner(history.entries[report.entry_index]) is none
      and not @is_late_arrival(report)
  )

  finals = history.entries.filter(entry => not entry.row.is_pending)
  for nth, decision in @decisions {
    if finals.any(entry => names_source(decision, entry, is_provisional: true)) {
      model.lapsed.push(nth)
    }
  }

  model
}

test "settle agrees with a slow model" (
  drawn: Drawn,
  picks: List<DrawnDecision>,
  withdraw_final: Bool,
) {
  // A long list of decisions leaves few entries to be withdrawn.
  for count in [0, 2, picks.size] {
    call = Call(drawn, picks.first_items(count), withdraw_final)
    settled = call.settle()
    expect settled == call.settle_slowly()
    expect settled.kept_rows() == settled.kept.map(at => call.run.history.entries[at].row)
  }
}

test "a row of the latest export is only dropped by a decision" (drawn: Drawn) {
  call = Call(drawn, [], withdraw_final: true)
  latest = call.run.exports.last() else return
  if call.run.exports.any(given => given.period.last > latest.period.last) { return }

  kept = call.settle().kept_rows()
  for row in latest.rows {
    expect kept.count(other => arbitrary.look_alike(other, row))
      >= latest.rows.count(other => arbitrary.look_alike(other, row))
  }
}

test "adding the exports again changes nothing, whichever copies the decisions name" (
  drawn: Drawn,
  picks: List<DrawnDecision>,
  withdraw_final: Bool,
) {
  call = Call(drawn, picks, withdraw_final)
  Joined { exports, window, .. } = call.run
  renamed = call.decisions.map(made => Decision { ..made, export_name: "{made.export_name} again" })
  at_the_end = exports + exports.reversed().map(again) + exports
  side_by_side = exports.flat_map(given => [given, again(given)])
  for more in [at_the_end, side_by_side] {
    expect stitch.settle(more, window, call.decisions, withdraw_final) == call.settle()
    expect stitch.settle(more, window, renamed, withdraw_final) == call.settle()
  }
}

fn again(given: Export<Payment>) -> Export<Payment> {
  Export { ..given, name: "{given.name} again" }
}

fn is_taken_before(a: Export<Payment>, b: Export<Payment>) -> Bool {
  if a.period.last != b.period.last { return a.period.last < b.period.last }
  if a.period.ends_partway != b.period.ends_partway { return a.period.ends_partway }
  a.name.char_list().map(char => Int(char)) < b.name.char_list().map(char => Int(char))
}

fn ordered_slowly(exports: [Export<Payment>]) -> List<Export<Payment>> {
  var ordered = List<Export<Payment>>()
  for given in exports {
    ordered.insert(ordered.count(one => is_taken_before(one, given)), given)
  }

  ordered
}

test "in date order, shuffled exports agree with the slow model on exports that are in order" (
  drawn: Drawn,
  picks: List<DrawnDecision>,
  withdraw_final: Bool,
  seed: u64,
) {
  call = Call(drawn, picks.first_items(each(0, 2, picks.size)), withdraw_final)
  Joined { exports, window, .. } = call.run
  model = Call { ..call, run: Joined(ordered_slowly(exports), window) }.settle_slowly()

  var rng = random.new(seed), shuffled = copy exports
  rng.shuffle(edit shuffled)
  expect stitch.join(shuffled, window, in_date_order: true) == model.history
  expect stitch.settle(shuffled, window, call.decisions, withdraw_final, true) == model

  // Each copy's name sorts before all of the first copies' names, or after them.
  prefix = if rng.below(2) == 0 { "(copy) " } else { "copy " }
  more = shuffled + exports.map(given => Export { ..given, name: "{prefix}{given.name}" })
  renamed =
    call.decisions.map(made => Decision { ..made, export_name: "{prefix}{made.export_name}" })
  expect stitch.join(more, window, in_date_order: true) == model.history
  expect stitch.settle(more, window, renamed, withdraw_final, true) == model
}

fn failure_of(exports: [Export<Payment>], decisions: [Decision], in_date_order: Bool) -> Text? {
  _ = stitch.settle(exports, decisions: decisions, in_date_order: in_date_order) catch e {
    return match e {
      stitch.NameClash(clash) => "clash of {clash.name}"
      stitch.UnknownRow(unknown) => "row {unknown.row_index} of {unknown.export_name}"
    }
  }

  none
}

test "in date order, a call fails just as it does in the order given" (drawn: Drawn, seed: u64) {
  // With few names, some of them clash, and some of the decisions name no row.
  var rng = random.new(seed), exports = copy join_drawn(drawn).exports.first_items(each(3, 6))
  for edit given in exports { given.name = "{rng.below(5)}" }
  decisions = List.filled_by(rng.below(3), _ => samples.keep("{rng.below(5)}", rng.below(3)))
  expect failure_of(exports, decisions, true) == failure_of(exports, decisions, false)
}
