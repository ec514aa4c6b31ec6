// This file is only here for its proofs. Generic code is proved for the types that it's given, and
// this gives it one.

import time { Date }
import ./src/exports { first_of_each, has_copy, has_name_clash }
import ./stitch { Export, History, NameClash, Window }

pub data Payment { day: Date, payee: Int, cents: Int, memo: Int, is_pending: Bool }

pub Payment is stitch.Record {
  fn date(self) -> Date { @day }
  fn stable_fields(self) -> (Int, Int) { (@payee, @cents) }
  fn is_provisional(self) -> Bool { @is_pending }
  fn lasting_fields(self) -> Int? { @payee }
}

pub fn join_payments(exports: [Export<Payment>], window: Window) -> History<Payment>
    fails NameClash {
  stitch.join(exports, window)
}

pub proof fn adding_an_export_again_changes_nothing(
  exports: [Export<Payment>],
  more: [Export<Payment>],
  again: Export<Payment>,
  window: Window,
) {
  require has_copy(exports, again) and more == exports + [again]

  claim if stitch.join(exports, window) returns once {
    if stitch.join(more, window) returns twice { twice == once }
  }

  // Under its own name, it doesn't cause a refusal either.
  claim if exports.has(again) { has_name_clash(more) == has_name_clash(exports) }

  prove first_of_each(more) == first_of_each(exports)
}
