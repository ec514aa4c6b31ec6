// Finds the exports that are at odds with an entry: those that lack it, and those that list it
// outside their periods.

import ./coverage { is_covered_by, names_covering, part_of_day }
import ./exports { Export, Record }
import ./history { Disagreement, Entry }
import ./overlap { Event }

pub fn find_missing<Row: Record>(
  exports: [Export<Row>],
  entries: [Entry<Row>],
) -> List<Disagreement> {
  claim every report: Disagreement {
    result.has(report) == is_truly_missing(exports, entries, report)
  }

  names_by_day = names_covering(exports, entries.map(entry => entry.row.date().day_number()))

  var found = List<Disagreement>()
  for entry_index, entry in entries {
    // The entries so far have exactly their true reports.
    invariant every report: Disagreement {
      found.has(report)
        == (report.entry_index < entry_index and is_truly_missing(exports, entries, report))
    }

    listers = Set.of(entry.sources.map(source => source.export_name[..]))
    covering = names_by_day[entry.row.date().day_number()]
    for at, export_name in covering {
      invariant every report: Disagreement {
        is_done = report.entry_index < entry_index
          or (report.entry_index == entry_index and covering[..at].has(report.export_name))
        found.has(report) == (is_done and is_truly_missing(exports, entries, report))
      }

      if not listers.has(export_name) {
        found.push(Disagreement { entry_index, export_name, kind: :missing })
      }
    }
  }

  found
}

pub fn find_outside_period<Row: Record>(
  exports: [Export<Row>],
  events: [Event],
) -> List<Disagreement> {
  claim every report in result { report.kind is :outside_period }

  var found = List<Disagreement>()
  for entry_index, event in events {
    for place in event.places {
      given = exports[place.export_index]
      if part_of_day(given, given.rows[place.row_index]) is :nothing {
        found.push(Disagreement { entry_index, export_name: given.name, kind: :outside_period })
      }
    }
  }

  found
}

// Whether the report says that an entry is missing from an export, and is right.
pub spec fn is_truly_missing<Row: Record>(
  exports: [Export<Row>],
  entries: [Entry<Row>],
  report: Disagreement,
) -> Bool {
  entry = entries.get(report.entry_index) else return false
  report.kind is :missing
    and is_covered_by(exports, report.export_name, entry.row.date().day_number())
    and every source in entry.sources { source.export_name != report.export_name }
}
