// Joins three downloads from a bank, and prints the history with all that needs a second look.
// Then it prints what was dropped, what's still open, and the total of the rest.

import csv
import stitch { Decision, Disagreement, Export, History, Period, Settlement }
import time { Date }

type Usd = Decimal(2)

data Payment { day: Date, payee: Text, amount: Usd, status: Text }

Payment is csv.Csv

Payment is stitch.Record {
  fn date(self) -> Date { @day }
  fn stable_fields(self) -> (Text, Usd) { (@payee, @amount) }
  fn is_provisional(self) -> Bool { @status == "pending" }

  // A tip may change the amount, but a charge never turns into a refund.
  fn lasting_fields(self) -> (Text, Bool)? { (@payee, @amount < 0) }
}

const early = """
  day,payee,amount,status
  2026-03-02,Rent,900.00,posted
  2026-03-06,Cafe,3.50,posted
  2026-03-06,Cafe,3.50,posted
  2026-03-08,Hotel,100.00,pending
  2026-03-09,Diner,20.00,pending
  2026-03-09,Shop,40.00,posted
  2026-03-09,Gym,30.00,posted
  """

const middle = """
  day,payee,amount,status
  2026-03-06,Cafe,3.50,posted
  2026-03-06,Cafe,3.50,posted
  2026-03-09,Shop,39.00,posted
  2026-03-10,Bus,2.00,posted
  2026-03-11,Diner,24.00,posted
  2026-03-20,Cafe,3.50,pending
  """

const late = """
  day,payee,amount,status
  2026-03-27,Cafe,3.50,posted
  """

fn march(day: Int) -> Date { Date { year: 2026, month: 3, day } }

fn payments(text: Str) -> List<Payment> { csv.decode<Payment>(text, ',') }

fn main() {
  exports = [
    // This one was downloaded during the 10th, before the bus ride.
    Export {
      name: "early",
      period: Period(march(1), march(10), ends_partway: true),
      rows: payments(early),
    },
    Export { name: "middle", period: Period(march(5), march(20)), rows: payments(middle) },
    Export { name: "late", period: Period(march(25), march(31)), rows: payments(late) },
  ]

  // The bank corrected the shop's 40.00 to 39.00.
  decisions = [Decision { export_name: "early", row_index: 5, action: :drop }]

  settled = stitch.settle(exports, decisions: decisions)
  print_history(settled.history)
  Console.print("")
  print_settlement(settled)
}

fn print_history(history: History<Payment>) {
  for entry in history.entries {
    sources = entry.sources.map(source => "{source.export_name}[{source.row_index}]")
    Console.print("{describe(entry.row)} from {sources.join(", ")}")
  }

  for gap in history.gaps {
    coverage = if gap.is_partly_covered { "Partly covered" } else { "Not covered" }
    Console.print("{coverage}: {gap.first} to {gap.last}")
  }

  for disagreement in history.disagreements {
    Console.print(describe_disagreement(history, disagreement))
  }

  for index in history.possible_repeats {
    Console.print("May have happened more than once: {describe(history.entries[index].row)}")
  }

  for index in history.unconfirmed_pairs {
    payment = history.entries[index].row
    Console.print("May have replaced a different pending payment: {describe(payment)}")
  }
}

fn print_settlement(settled: Settlement<Payment>) {
  for dropped in settled.dropped {
    reason = match dropped.reason {
      :decision(index) => "Dropped by decision {index}"
      :withdrawn(export_name) => "Withdrawn by {export_name}"
    }

    Console.print("{reason}: {describe(settled.history.entries[dropped.entry_index].row)}")
  }

  for disagreement in settled.open {
    Console.print("Still open: {describe_disagreement(settled.history, disagreement)}")
  }

  for index in settled.lapsed {
    Console.print("Decision {index} has lapsed, since its pending payment has posted")
  }

  Console.print("Total: {settled.kept_rows().sum(payment => payment.amount)}")
}

fn describe_disagreement(history: History<Payment>, disagreement: Disagreement) -> Text {
  problem = match disagreement.kind {
    :missing => "Missing from"
    :outside_period => "Outside the period of"
  }

  payment = history.entries[disagreement.entry_index].row
  "{problem} {disagreement.export_name}: {describe(payment)}"
}

fn describe(payment: Payment) -> Text {
  "{payment.day} {payment.payee} {payment.amount} ({payment.status})"
}
