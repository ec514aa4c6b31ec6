// What the caller passes in: exports, and a description of their rows.

import time { Date }
import ./period { Period }

// What stitching has to know about a row. Rows are hashed, so they hold Decimals and not floats.
pub trait Record: Key + Copy + Owned {
  type Stable: Key + Copy + Owned
  type Lasting: Key + Copy + Owned = ()

  // The date by which exports select their rows.
  date(self) -> Date uses nothing

  // The fields that are the same in every export of this row, as one value such as a tuple.
  stable_fields(self) -> Self.Stable uses nothing

  // Whether a final row may later take this one's place, as with a pending payment.
  is_provisional(self) -> Bool uses nothing { false }

  // If some stable fields may change when a row becomes final, as a tip changes an amount, these
  // are the ones that last. Rows that didn't pair by their stable fields may pair by these. Rows
  // that differ in them are never copies of one row.
  lasting_fields(self) -> Self.Lasting? uses nothing { none }
}

// One download. Results refer to it by its name.
pub data Export<Row> { name: Text, period: Period, rows: List<Row> }

// Two exports that differ have the same name, so a source couldn't say which one it meant.
pub data NameClash { name: Text }

NameClash is Shown {
  fn text(self) -> LogLine { "two different exports are both called {@name}" }
}

// Two exports are the same if these are. The name plays no part, since a second download tends to
// be called "statement (1).csv".
data Contents<Row> { period: Period, rows: [Row] }

fn contents_of<Row: Record>(given: Export<Row>) -> Contents<Row> {
  Contents { period: given.period, rows: given.rows }
}

// Leaves out each export that's the same as an earlier one.
pub fn without_repeats<Row: Record>(exports: [Export<Row>]) -> List<Export<Row>> fails NameClash {
  claim fails == has_name_clash(exports)
  claim if succeeds { result == first_of_each(exports) }

  var distinct = List<Export<Row>>()
  var first_by_name = Map<Text, Size>(), seen = Set<Contents<Row>>()
  for at, given in exports {
    invariant distinct == first_of_each(exports[..at]) and not has_name_clash(exports[..at])
    invariant every done in exports[..at] { first_by_name.has(done.name) }
    invariant every name, first in first_by_name { first < at and exports[first].name == name }
    invariant every one in exports { seen.has(contents_of(one)) == has_copy(exports[..at], one) }

    namesake = exports[first_by_name.get_or_insert(given.name, at)]
    if contents_of(namesake) != contents_of(given) { fail NameClash { name: given.name } }
    if seen.add(contents_of(given)) { distinct.push(given) }
  }

  distinct
}

// Returns where each export's first copy is among the distinct ones, by the export's name.
pub fn first_copies_by_name<Row: Record>(
  exports: [Export<Row>],
  distinct: [Export<Row>],
) -> Map<Text, Size> {
  claim if are_distinct_of(distinct, exports) {
    every name: Text { result.get(name) == first_copy_of(exports, distinct, name) }
  }

  var positions = Map<Text, Size>()
  for at, first in distinct {
    invariant if are_distinct_of(distinct, exports) {
      every name, found in positions { first_copy_of(exports, distinct, name) == found }
    }

    prove if are_distinct_of(distinct, exports) {
      first_copy_of(exports, distinct, first.name) == at
    }

    positions[first.name] = at
  }

  // Only a repeat under a new name makes it worth hashing every row.
  if exports.all(given => positions.has(given.name)) { return positions }

  var by_contents = Map<Contents<Row>, Size>()
  for at, first in distinct {
    invariant every contents, found in by_contents {
      found < at and contents_of(distinct[found]) == contents
    }

    by_contents[contents_of(first)] = at
  }

  for at, given in exports {
    invariant if are_distinct_of(distinct, exports) {
      every name, found in positions { first_copy_of(exports, distinct, name) == found }
    }

    invariant every done in exports[..at] { positions.has(done.name) }

    if positions.has(given.name) { continue }
    positions[given.name] =
      by_contents.get(contents_of(given)) else panic("each export has a first copy")
  }

  positions
}

pub spec fn first_copy_of<Row: Record>(
  exports: [Export<Row>],
  distinct: [Export<Row>],
  name: Str,
) -> Int? {
  named = exports[try exports.find_where(given => given.name == name)]
  distinct.find_where(first => first.period == named.period and first.rows == named.rows)
}

pub spec fn are_distinct_of<Row: Record>(distinct: [Export<Row>], exports: [Export<Row>]) -> Bool {
  not has_name_clash(exports)
    and have_distinct_contents(distinct)
    and every first in distinct { exports.has(first) }
}

spec fn have_distinct_contents<Row: Record>(exports: [Export<Row>]) -> Bool {
  every at, given in exports {
    every earlier in 0..at {
      exports[earlier].period != given.period or exports[earlier].rows != given.rows
    }
  }
}

pub spec fn has_name_clash<Row: Record>(exports: [Export<Row>]) -> Bool {
  any a in exports {
    any b in exports { a.name == b.name and a != b }
  }
}

pub spec fn have_distinct_names<Row: Record>(exports: [Export<Row>]) -> Bool {
  exports.all_distinct(given => given.name)
}

// The exports that count. Each of the others has the period and rows of one of these.
pub spec fn first_of_each<Row: Record>(exports: [Export<Row>]) -> [Export<Row>] {
  claim every first in result { exports.has(first) }
  claim every given in exports { has_copy(result, given) }
  claim has_name_clash(exports) or have_distinct_names(result)
  claim have_distinct_contents(result) and result.size <= exports.size

  last = exports.last() else return []
  earlier = exports[..exports.size - 1]
  if has_copy(earlier, last) { first_of_each(earlier) } else { first_of_each(earlier) + [last] }
}

pub spec fn has_copy<Row: Record>(exports: [Export<Row>], wanted: Export<Row>) -> Bool {
  any given in exports { given.period == wanted.period and given.rows == wanted.rows }
}

// An export is later than another if it's taken after it, and its last day isn't earlier.
pub spec fn is_later<Row: Record>(exports: [Export<Row>], at: Int, other: Int) -> Bool {
  0 <= other < at < exports.size
    and exports[at].period.last.day_number() >= exports[other].period.last.day_number()
}

pub spec fn is_later_by_name<Row: Record>(exports: [Export<Row>], name: Str, other: Str) -> Bool {
  is_later(exports, position_of(exports, name), position_of(exports, other))
}

// This is -1 if no export has the name.
pub spec fn position_of<Row: Record>(exports: [Export<Row>], name: Str) -> Int {
  exports.find_where(given => given.name == name) else -1
}

// Claims use this in place of the key that rows are grouped by, so that they don't share its
// mistakes.
pub spec fn look_alike<Row: Record>(a: Row, b: Row) -> Bool {
  a.date().day_number() == b.date().day_number()
    and a.is_provisional() == b.is_provisional()
    and a.stable_fields() == b.stable_fields()
    and a.lasting_fields() == b.lasting_fields()
}

pub spec fn count_like<Row: Record>(given: Export<Row>, row: Row) -> Int {
  given.rows.count(other => look_alike(other, row))
}

// Whether this is how often the row is in the export that has it most often.
pub spec fn is_largest_count<Row: Record>(exports: [Export<Row>], row: Row, count: Int) -> Bool {
  (every given in exports { count_like(given, row) <= count })
    and (count == 0 or any given in exports { count_like(given, row) == count })
}
