// This file is only here for its proofs. Generic code is proved for the types that it's given, and
// this gives it two sample types and the rows that `columns` reads.

import time { Date }
import ./columns
import ./src/decisions { named_source, named_sources }
import ./src/exports { first_copy_of, first_of_each, has_copy, has_name_clash, have_distinct_names }
import ./src/order { goes_before, in_order }
import ./stitch { Decision, Export, History, NameClash, Settlement, UnknownRow, Window }

pub data Payment { day: Date, payee: Int, cents: Int, card: Int?, memo: Int, is_pending: Bool }

pub Payment is stitch.Record {
  fn date(self) -> Date { @day }
  fn stable_fields(self) -> (Int, Int) { (@payee, @cents) }
  fn is_provisional(self) -> Bool { @is_pending }
  fn lasting_fields(self) -> Int? { @card }
}

// This one has no lasting fields.
pub data Booking { day: Date, guest: Text, note: Int, is_tentative: Bool }

pub Booking is stitch.Record {
  fn date(self) -> Date { @day }
  fn stable_fields(self) -> Text { @guest }
  fn is_provisional(self) -> Bool { @is_tentative }
}

pub fn join_payments(
  exports: [Export<Payment>],
  window: Window,
  in_date_order: Bool,
) -> History<Payment> fails NameClash {
  stitch.join(exports, window, in_date_order)
}

pub fn join_bookings(
  exports: [Export<Booking>],
  window: Window,
  in_date_order: Bool,
) -> History<Booking> fails NameClash {
  stitch.join(exports, window, in_date_order)
}

pub fn join_csv_rows(
  exports: [Export<columns.Row>],
  window: Window,
  in_date_order: Bool,
) -> History<columns.Row> fails NameClash {
  stitch.join(exports, window, in_date_order)
}

pub fn settle_payments(
  exports: [Export<Payment>],
  window: Window,
  decisions: [Decision],
  withdraw_final: Bool,
  in_date_order: Bool,
) -> Settlement<Payment> fails NameClash | UnknownRow {
  stitch.settle(exports, window, decisions, withdraw_final, in_date_order)
}

pub fn settle_bookings(
  exports: [Export<Booking>],
  window: Window,
  decisions: [Decision],
  withdraw_final: Bool,
  in_date_order: Bool,
) -> Settlement<Booking> fails NameClash | UnknownRow {
  stitch.settle(exports, window, decisions, withdraw_final, in_date_order)
}

pub fn settle_csv_rows(
  exports: [Export<columns.Row>],
  window: Window,
  decisions: [Decision],
  withdraw_final: Bool,
  in_date_order: Bool,
) -> Settlement<columns.Row> fails NameClash | UnknownRow {
  stitch.settle(exports, window, decisions, withdraw_final, in_date_order)
}

// The repeat may be anywhere in the list. Of two exports that are the same, it's the later one.
pub proof fn adding_an_export_again_changes_nothing(
  exports: [Export<Payment>],
  more: [Export<Payment>],
  again: Export<Payment>,
  at: Size,
  window: Window,
  in_date_order: Bool,
) {
  require at <= exports.size and has_copy(exports[..at], again)
  require more == exports[..at] + [again] + exports[at..]

  claim if stitch.join(exports, window, in_date_order) returns once {
    if stitch.join(more, window, in_date_order) returns twice { twice == once }
  }

  // Under its own name or a new one, it doesn't cause a refusal either.
  claim if exports.has(again) or exports.all(given => given.name != again.name) {
    has_name_clash(more) == has_name_clash(exports)
  }

  repeat_is_left_out(exports[..at], again, exports[at..])
}

pub proof fn adding_an_export_again_settles_the_same(
  exports: [Export<Payment>],
  more: [Export<Payment>],
  again: Export<Payment>,
  at: Size,
  window: Window,
  decisions: [Decision],
  withdraw_final: Bool,
  in_date_order: Bool,
) {
  require at <= exports.size and has_copy(exports[..at], again)
  require more == exports[..at] + [again] + exports[at..]

  claim if stitch.settle(exports, window, decisions, withdraw_final, in_date_order) returns once {
    if stitch.settle(more, window, decisions, withdraw_final, in_date_order) returns twice {
      twice == once
    }
  }

  // It doesn't make any decision's row unknown either.
  claim every decision in decisions {
    if not has_name_clash(more)
        and named_source(exports, first_of_each(exports), decision) is some(source) {
      named_source(more, first_of_each(more), decision) == source
    }
  }

  repeat_is_left_out(exports[..at], again, exports[at..])
  counted = first_of_each(exports)
  prove first_of_each(more) == counted
  prove every name: Text {
    if not has_name_clash(more) and first_copy_of(exports, counted, name) is some(first) {
      first_copy_of(more, counted, name) == first
    }
  }

  prove if not has_name_clash(more) and named_sources(exports, counted, decisions) returns once {
    if named_sources(more, counted, decisions) returns twice { twice == once }
  }
}

proof fn repeat_is_left_out(
  earlier: [Export<Payment>],
  again: Export<Payment>,
  later: [Export<Payment>],
) {
  require has_copy(earlier, again)

  claim first_of_each(earlier + [again] + later) == first_of_each(earlier + later)

  if later.last() is some(last) {
    between = later[..later.size - 1]
    repeat_is_left_out(earlier, again, between)
    prove has_copy(earlier + [again] + between, last) == has_copy(earlier + between, last)
  }
}

// If one export is there under two names, the order given does decide which of them counts.
pub proof fn in_date_order_shuffling_changes_nothing(
  exports: [Export<Payment>],
  shuffled: [Export<Payment>],
  window: Window,
  decisions: [Decision],
  withdraw_final: Bool,
) {
  require is_permutation(shuffled, exports) and has_no_renamed_copy(exports)

  claim if stitch.join(exports, window, true) returns once {
    if stitch.join(shuffled, window, true) returns again { again == once }
  }

  claim if stitch.settle(exports, window, decisions, withdraw_final, true) returns once {
    if stitch.settle(shuffled, window, decisions, withdraw_final, true) returns again {
      again == once
    }
  }

  prove has_name_clash(shuffled) == has_name_clash(exports)

  if not has_name_clash(exports) {
    firsts = first_of_each(exports)
    others = first_of_each(shuffled)
    prove has_no_renamed_copy(shuffled)
    prove every given in exports { firsts.has(given) }
    prove every given in shuffled { others.has(given) }
    has_one_date_order(firsts, others, in_order(firsts, true), in_order(others, true))
    prove every decision in decisions {
      named_source(exports, firsts, decision) == named_source(shuffled, others, decision)
    } by {
      names_the_same_row(exports, shuffled, decision)
    }

    prove if named_sources(exports, firsts, decisions) returns once {
      if named_sources(shuffled, others, decisions) returns again { again == once }
    }
  }
}

proof fn has_one_date_order(
  firsts: [Export<Payment>],
  others: [Export<Payment>],
  a: [Export<Payment>],
  b: [Export<Payment>],
) {
  require firsts.all(given => others.has(given)) and others.all(given => firsts.has(given))
  require is_permutation(a, firsts) and a.sorted(goes_before) and have_distinct_names(a)
  require is_permutation(b, others) and b.sorted(goes_before) and have_distinct_names(b)

  claim a == b

  same_members_sorted(a, b, goes_before)
}

proof fn names_the_same_row(
  exports: [Export<Payment>],
  shuffled: [Export<Payment>],
  decision: Decision,
) {
  require not has_name_clash(exports) and has_no_renamed_copy(exports)
  require exports.all(given => shuffled.has(given)) and shuffled.all(given => exports.has(given))

  spec firsts = first_of_each(exports)
  spec others = first_of_each(shuffled)

  claim named_source(exports, firsts, decision) == named_source(shuffled, others, decision)

  if exports.first_where(given => given.name == decision.export_name) is some(named) {
    prove shuffled.first_where(given => given.name == decision.export_name) == named
    prove first_copy_of(exports, firsts, named.name) is some(at) and firsts[at] == named
    prove first_copy_of(shuffled, others, named.name) is some(at) and others[at] == named
  }
}

spec fn has_no_renamed_copy(exports: [Export<Payment>]) -> Bool {
  every a in exports {
    every b in exports {
      if a.period == b.period and a.rows == b.rows { a.name == b.name }
    }
  }
}

pub proof fn date_order_fails_in_the_same_way(
  exports: [Export<Payment>],
  window: Window,
  decisions: [Decision],
  withdraw_final: Bool,
) {
  claim if stitch.join(exports, window, false) fails NameClash(clash) {
    stitch.join(exports, window, true) fails NameClash(same) and same == clash
  }

  claim if stitch.settle(exports, window, decisions, withdraw_final, false) fails error {
    stitch.settle(exports, window, decisions, withdraw_final, true) fails same and same == error
  }
}
