// The order in which exports are taken. Every stage after this one goes by it.

import ./exports { Export, Record }

// Repeats have to be left out before this. A copy whose name sorts sooner would otherwise take the
// place of the first, and adding it could change which export is later.
pub fn in_order<Row: Record>(
  take distinct: List<Export<Row>>,
  in_date_order: Bool,
) -> List<Export<Row>> {
  if in_date_order {
    // Texts compare by their UTF-8 bytes, which is the order of their code points.
    distinct.sort_by(
      given => (given.period.last.day_number(), not given.period.ends_partway, given.name[..])
    )
  }

  distinct
}
