// Arbitrary exports for generated tests, which may contradict each other and their own periods.
// There are few days and few kinds of payment, so that look-alikes are common.

import stitch { Export, History, Period, Source, Window }
import ./samples { Payment, days, download }

pub type Day = Int where 1 <= it <= 5
pub type Card = usual | other | blank

pub data DrawnRow {
  day: Day,
  is_diner: Bool,
  is_large: Bool,
  card: Card,
  has_memo: Bool,
  is_pending: Bool,
}

pub data DrawnExport {
  from: Day,
  to: Day,
  starts_partway: Bool,
  ends_partway: Bool,
  rows: List<DrawnRow>,
}

// The widest of these reaches from any Day to any other.
pub type Reach = u16 where it <= 4
pub data Drawn { exports: List<DrawnExport>, days_before: Reach, days_after: Reach }

// A call of join. Its `exports` leave out the repeats.
pub data Joined { exports: List<Export<Payment>>, window: Window, history: History<Payment> }

pub fn Joined.new(given: [Export<Payment>], window: Window = Window {}) -> Joined {
  var exports = List<Export<Payment>>()
  for one in given {
    if not exports.any(other => other.period == one.period and other.rows == one.rows) {
      exports.push(one)
    }
  }

  Joined { exports, window, history: stitch.join(given, window) }
}

pub fn join_drawn(drawn: Drawn) -> Joined {
  var given = List<Export<Payment>>()
  for at, one in drawn.exports {
    period =
      days(min(one.from, one.to), max(one.from, one.to), one.starts_partway, one.ends_partway)
    given.push(download("{at}", period, one.rows.map(payment)))
  }

  Joined(given, Window { days_before: drawn.days_before, days_after: drawn.days_after })
}

fn payment(row: DrawnRow) -> Payment {
  Payment {
    day: row.day,
    payee: if row.is_diner { "diner" } else { "cafe" },
    cents: if row.is_large { 900 } else { 350 },
    card: if row.is_diner { number_of(row.card) } else { 1111 },
    memo: if row.has_memo { "food" } else { "" },
    is_pending: row.is_pending,
  }
}

table number_of(card: Card) -> Int? {
  :usual => 1111
  :other => 2222
  :blank => none
}

pub fn Joined.export_of(self, source: Source) -> read Export<Payment> {
  @exports.first_where(given => given.name == source.export_name)
    else panic("a source names an export")
}

pub fn Joined.row(self, source: Source) -> Payment { @export_of(source).rows[source.row_index] }

// Whether the provisional row is in a later export than the first that has the final one.
pub fn Joined.outlasts(self, provisional: [Source], final: [Source]) -> Bool {
  first = @exports.find_where(given => is_among(final, given)) else return false
  @exports[first + 1..].any(
    later => is_among(provisional, later) and later.period.last >= @exports[first].period.last
  )
}

fn is_among(sources: [Source], given: Export<Payment>) -> Bool {
  sources.any(source => source.export_name == given.name)
}

pub fn look_alike(a: Payment, b: Payment) -> Bool { a == Payment { ..b, memo: a.memo } }

pub fn may_become(provisional: Payment, final: Payment, window: Window) -> Bool {
  provisional.is_pending
    and not final.is_pending
    and provisional.day - window.days_before <= final.day <= provisional.day + window.days_after
    and provisional.payee == final.payee
    and (provisional.cents == final.cents
      or (final.payee == "diner" and final.card is not none and provisional.card == final.card))
}

pub fn has_all_of(period: Period, day: Int) -> Bool {
  (day > period.first.day or (day == period.first.day and not period.starts_partway))
    and (day < period.last.day or (day == period.last.day and not period.ends_partway))
}
