// Checks the rules in NOTES.md on arbitrary exports, which may contradict each other and their own
// periods. There are few days and few kinds of payment, so that look-alikes are common.

import stitch { Disagreement, Entry, Export, History, Period, Source, Window }
import ./samples { Payment, days, download }

type Day = Int where 1 <= it <= 5
data DrawnRow { day: Day, is_diner: Bool, is_large: Bool, has_memo: Bool, is_pending: Bool }

data DrawnExport {
  from: Day,
  to: Day,
  starts_partway: Bool,
  ends_partway: Bool,
  rows: List<DrawnRow>,
}

const window = Window { days_before: 1, days_after: 2 }

data Joined { exports: List<Export<Payment>>, history: History<Payment> }

fn joined(drawn: [DrawnExport]) -> Joined {
  var given = List<Export<Payment>>(), distinct = List<Export<Payment>>()
  for at, one in drawn {
    period =
      days(min(one.from, one.to), max(one.from, one.to), one.starts_partway, one.ends_partway)
    rows = one.rows.map(payment)
    given.push(download("{at}", period, rows))
    if not distinct.any(other => other.period == period and other.rows == rows) {
      distinct.push(given[at])
    }
  }

  Joined { exports: distinct, history: stitch.join(given, window) }
}

fn payment(row: DrawnRow) -> Payment {
  Payment {
    day: row.day,
    payee: if row.is_diner { "diner" } else { "cafe" },
    cents: if row.is_large { 900 } else { 350 },
    memo: if row.has_memo { "food" } else { "" },
    is_pending: row.is_pending,
  }
}

fn Joined.row(self, source: Source) -> Payment {
  named = @exports.first_where(given => given.name == source.export_name)
    else panic("a source names an export")
  named.rows[source.row_index]
}

fn look_alike(a: Payment, b: Payment) -> Bool { a == Payment { ..b, memo: a.memo } }

fn may_become(provisional: Payment, final: Payment) -> Bool {
  provisional.is_pending
    and not final.is_pending
    and -1 <= final.day - provisional.day <= 2
    and provisional.payee == final.payee
    and (provisional.cents == final.cents or final.payee == "diner")
}

fn is_from(entry: Entry<Payment>, name: Str) -> Bool {
  entry.sources.any(source => source.export_name == name)
}

fn has_all_of(period: Period, day: Int) -> Bool {
  (day > period.first.day or (day == period.first.day and not period.starts_partway))
    and (day < period.last.day or (day == period.last.day and not period.ends_partway))
}

test "adding any export again, anywhere after it, changes nothing" (
  drawn: List<DrawnExport>,
  repeats: List<(u8, u8, Bool)>,
) {
  Joined { exports, history } = joined(drawn)
  if exports.is_empty() { return }
  expect stitch.join(exports + exports, window) == history

  var more = copy exports
  for nth, (pick, distance, is_renamed) in repeats {
    original = Int(pick) % more.size
    name = if is_renamed { "copy {nth}" } else { copy more[original].name }
    again = Export { ..more[original], name }
    more.insert(original + 1 + Int(distance) % (more.size - original), again)
    expect stitch.join(more, window) == history
  }
}

test "each row is a source of exactly one entry, which no other row of its export shares" (
  drawn: List<DrawnExport>,
) {
  Joined { exports, history } = joined(drawn)
  var expected = Set<Source>()
  for given in exports {
    expect history.entries.count(entry => is_from(entry, given.name)) == given.rows.size
    for row_index, row in given.rows {
      expected.add(Source { export_name: given.name, row_index, is_provisional: row.is_pending })
    }
  }

  sources = history.entries.flat_map(entry => entry.sources)
  expect sources.size == expected.size and Set.of(sources) == expected
}

test "an entry is one of its sources, and the others look like it or may become it" (
  drawn: List<DrawnExport>,
) {
  run = joined(drawn)
  expect run.history.entries.map(entry => entry.row.day).is_sorted()
  for entry in run.history.entries {
    rows = entry.sources.map(source => run.row(source))
    replaced = rows.filter(row => not look_alike(row, entry.row))
    expect rows.has(entry.row)
    expect replaced.all(row => may_become(row, entry.row) and look_alike(row, replaced[0]))
  }
}

test "a final row appears as often as in the export that has it most" (drawn: List<DrawnExport>) {
  Joined { exports, history } = joined(drawn)
  for final in exports.flat_map(given => given.rows.filter(row => not row.is_pending)) {
    counts = exports.map(given => given.rows.count(row => look_alike(row, final)))
    expect counts.max() == history.entries.count(entry => look_alike(entry.row, final))
  }
}

test "no provisional row is left beside a final row that's free to replace it" (
  drawn: List<DrawnExport>,
) {
  Joined { exports, history } = joined(drawn)
  entries = history.entries
  for final in entries.filter(entry => not entry.sources.any(source => source.is_provisional)) {
    for left in entries.filter(entry => may_become(entry.row, final.row)) {
      came_first = final.row.day < left.row.day
        and exports.any(
          given => is_from(final, given.name) and given.period.last.day < left.row.day
        )
      expect came_first or left.sources.any(source => is_from(final, source.export_name))
    }
  }
}

test "exactly the missing rows and the rows outside their periods are reported" (
  drawn: List<DrawnExport>,
) {
  run = joined(drawn)
  var expected = List<Disagreement>()
  for entry_index, entry in run.history.entries {
    for given in run.exports {
      listed = entry.sources.filter(source => source.export_name == given.name)
      if listed.is_empty() and has_all_of(given.period, entry.row.day) {
        expected.push(Disagreement { entry_index, export_name: given.name, kind: :missing })
      }

      if not listed.all(
        source => given.period.first.day <= run.row(source).day <= given.period.last.day
      ) {
        expected.push(Disagreement { entry_index, export_name: given.name, kind: :outside_period })
      }
    }
  }

  expect run.history.disagreements == expected.sorted_by(found => found.kind is :outside_period)
}
