// A merge on a day that no export fully covers may hide a second row.

import random
import stitch { Export, History, Period, Source }
import ./arbitrary { Drawn, Joined, has_all_of, join_drawn }
import ./samples { Payment, days, download, paid, pending, sources_of }

const coffee = paid(8, "cafe")
const morning = days(1, 8, ends_partway: true)
const midday = days(8, 8, starts_partway: true, ends_partway: true)
const evening = days(8, 9, starts_partway: true)

test "a day that's cut at both ends may not overlap any other part of it, even another such" {
  history = stitch.join([
    download("a", midday, [coffee, coffee]),
    download("b", each(morning, midday, evening), [coffee]),
  ])
  expect sources_of(history) == ["a0 b0", "a1"]
  expect history.possible_repeats == [0] and history.disagreements == []
}

test "two cuts of a day with the same period and the same rows are taken for one export" {
  history = stitch.join([download("a", midday, [coffee]), download("b", midday, [coffee])])
  expect sources_of(history) == ["a0"] and history.possible_repeats == []
}

test "an export of the whole day settles a repeat, even if it lacks the row" {
  history = stitch.join([
    download("a", midday, [coffee]),
    download("b", evening, [coffee]),
    download("c", days(8, 8), List.filled(each(0, 1), coffee)),
  ])
  expect history.entries.size == 1 and history.possible_repeats == []
}

test "a provisional row that may be two is still listed once it's replaced" {
  history = stitch.join([
    download("a", morning, [pending(8, "cafe")]),
    download("b", evening, [pending(8, "cafe")]),
    download("c", days(10, 11), [paid(11, "cafe")]),
  ])
  expect sources_of(history) == ["a0 b0 c0"] and history.possible_repeats == [0]
}

// Whether two sources have the same date, and neither's part of that day has to contain the
// other's.
fn may_be_apart(run: Joined, a: Source, b: Source) -> Bool {
  day = run.row(a).day
  periods = [run.export_of(a).period, run.export_of(b).period]
  a != b
    and run.row(b).day == day
    and not run.exports.any(given => has_all_of(given.period, day))
    and not periods.all(period => has_all_of(Period { ..period, ends_partway: false }, day))
    and not periods.all(period => has_all_of(Period { ..period, starts_partway: false }, day))
}

fn doubtful_entries(run: Joined) -> List<Size> {
  var found = List<Size>()
  for at, entry in run.history.entries {
    if entry.sources.any(a => entry.sources.any(b => may_be_apart(run, a, b))) { found.push(at) }
  }

  found
}

test "exactly the entries that are merged from different parts of a day are listed" (drawn: Drawn) {
  run = join_drawn(drawn)
  expect run.history.possible_repeats == doubtful_entries(run)
}

// Hours count from the start of the 1st.
data Span { first: Int, last: Int }

fn Span.has(self, hour: Int) -> Bool { @first <= hour <= @last }

fn day_of(hour: Int) -> Int { 1 + hour / 24 }

fn statement(name: Str, span: Span, coffee_hours: [Int]) -> Export<Payment> {
  period = days(day_of(span.first), day_of(span.last), span.first % 24 > 0, span.last % 24 < 23)
  seen = coffee_hours.filter(hour => span.has(hour))
  download(name, period, seen.map(hour => paid(day_of(hour), "cafe")))
}

test "wherever exports are cut, a row that really happened is never dropped without a warning" (
  seed: u64,
) {
  var rng = random.new(seed)
  for _ in 0..20 {
    coffee_hours = List.filled_by(rng.below(10), _ => rng.below(48))
    spans = List.filled_by(2 + rng.below(3), _ => {
      first = 4 * rng.below(12)
      Span { first, last: first + 3 + 4 * rng.below(7) }
    })

    run = Joined(List.filled_by(spans.size, at => statement("{at}", spans[at], coffee_hours)))
    History { entries, possible_repeats, disagreements, .. } = run.history
    expect possible_repeats == doubtful_entries(run) and disagreements == []

    // An export that can't be told from an earlier one has to change nothing.
    counted = run.exports.map(given => spans[given.name.to_int() else panic("it's named by index")])
    for day in 1..=2 {
      happened =
        coffee_hours.count(hour => day_of(hour) == day and counted.any(span => span.has(hour)))
      shown = entries.count(entry => entry.row.day == day)
      is_flagged = possible_repeats.any(at => entries[at].row.day == day)
      expect shown == happened or (shown < happened and is_flagged)
    }
  }
}
