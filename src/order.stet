// The order in which exports are taken. Every stage after this one goes by it.

import ./exports { Export, Record, have_distinct_names }

// Repeats have to be left out before this. A copy whose name sorts sooner would otherwise take the
// place of the first, and adding it could change which export is later.
pub fn in_order<Row: Record>(
  take distinct: List<Export<Row>>,
  in_date_order: Bool,
) -> List<Export<Row>> {
  claim is_permutation(result, old distinct)
  claim have_distinct_names(result) == have_distinct_names(old distinct)
  claim if in_date_order { result.sorted(goes_before) } else { result == old distinct }
  claim if in_date_order { never_end_sooner(result) }

  if in_date_order {
    // Texts compare by their UTF-8 bytes, which is the order of their code points.
    distinct.sort_by(
      given => (given.period.last.day_number(), not given.period.ends_partway, given.name[..])
    )
  }

  distinct
}

// Claims use this in place of the sort's key, so that they don't share its mistakes.
pub spec fn goes_before<Row: Record>(a: Export<Row>, b: Export<Row>) -> Bool {
  (a_last, b_last) = (a.period.last.day_number(), b.period.last.day_number())
  if a_last != b_last { return a_last < b_last }
  if a.period.ends_partway != b.period.ends_partway { return a.period.ends_partway }
  a.name < b.name
}

// Rule 13.
pub spec fn never_end_sooner<Row: Record>(exports: [Export<Row>]) -> Bool {
  every at, given in exports {
    every earlier in 0..at {
      exports[earlier].period.last.day_number() <= given.period.last.day_number()
    }
  }
}
