// Checks the rules in NOTES.md on arbitrary exports and windows.

import stitch { Disagreement, Entry, Export, Source }
import ./arbitrary { Day, Drawn, Joined, has_all_of, join_drawn, look_alike, may_become }
import ./samples { Payment, days, download }

fn is_from(entry: Entry<Payment>, name: Str) -> Bool {
  entry.sources.any(source => source.export_name == name)
}

test "adding any export again, anywhere after it, changes nothing" (
  drawn: Drawn,
  repeats: List<(u8, u8, Bool)>,
) {
  Joined { exports, window, history } = join_drawn(drawn)
  if exports.is_empty() { return }
  expect stitch.join(exports + exports, window) == history

  var more = copy exports
  for nth, (pick, distance, is_renamed) in repeats {
    original = Int(pick) % more.size
    name = if is_renamed { "copy {nth}" } else { copy more[original].name }
    again = Export { ..more[original], name }
    more.insert(original + 1 + Int(distance) % (more.size - original), again)
  }

  expect stitch.join(more, window) == history
}

test "each row is a source of exactly one entry, which no other row of its export shares" (
  drawn: Drawn,
) {
  Joined { exports, history, .. } = join_drawn(drawn)
  var expected = Set<Source>()
  for given in exports {
    expect history.entries.count(entry => is_from(entry, given.name)) == given.rows.size
    for row_index, row in given.rows {
      expected.add(Source { export_name: given.name, row_index, is_provisional: row.is_pending })
    }
  }

  sources = history.entries.flat_map(entry => entry.sources)
  expect sources.size == expected.size and Set.of(sources) == expected
}

test "an entry is one of its sources, and the others look like it or may become it" (drawn: Drawn) {
  run = join_drawn(drawn)
  expect run.history.entries.map(entry => entry.row.day).is_sorted()
  for entry in run.history.entries {
    rows = entry.sources.map(source => run.row(source))
    replaced = rows.filter(row => not look_alike(row, entry.row))
    expect rows.has(entry.row)
    expect replaced.all(
      row => may_become(row, entry.row, run.window) and look_alike(row, replaced[0])
    )
  }
}

test "a final row appears as often as in the export that has it most" (drawn: Drawn) {
  Joined { exports, history, .. } = join_drawn(drawn)
  for final in exports.flat_map(given => given.rows.filter(row => not row.is_pending)) {
    counts = exports.map(given => given.rows.count(row => look_alike(row, final)))
    expect counts.max() == history.entries.count(entry => look_alike(entry.row, final))
  }
}

test "no provisional row is left beside a final row that's free to replace it" (drawn: Drawn) {
  run = join_drawn(drawn)
  Joined { exports, window, history } = run
  entries = history.entries
  for final in entries.filter(entry => not entry.sources.any(source => source.is_provisional)) {
    for left in entries.filter(entry => may_become(entry.row, final.row, window)) {
      expect run.outlasts(left.sources, final.sources)
        or left.sources.any(source => is_from(final, source.export_name))
    }
  }
}

test "each provisional row of the latest export is still provisional in the history" (
  drawn: Drawn,
) {
  Joined { exports, history, .. } = join_drawn(drawn)
  latest = exports.last() else return
  if exports.any(given => given.period.last > latest.period.last) { return }
  for waiting in latest.rows.filter(row => row.is_pending) {
    expect history.entries.count(entry => look_alike(entry.row, waiting))
      >= latest.rows.count(row => look_alike(row, waiting))
  }
}

test "a statement of final rows that were already downloaded adds no entry and removes none" (
  drawn: Drawn,
  last_day: Day,
) {
  Joined { exports, window, history } = join_drawn(drawn)
  for given in exports {
    rows = given.rows.filter(row => not row.is_pending and row.day <= last_day)
    statement = download("statement", days(1, last_day), rows)
    expect stitch.join(exports + [statement], window).entries.size == history.entries.size
  }
}

test "exactly the missing rows and the rows outside their periods are reported" (drawn: Drawn) {
  run = join_drawn(drawn)
  var expected = List<Disagreement>()
  for entry_index, entry in run.history.entries {
    for given in run.exports {
      listed = entry.sources.filter(source => source.export_name == given.name)
      if listed.is_empty() and has_all_of(given.period, entry.row.day) {
        expected.push(Disagreement { entry_index, export_name: given.name, kind: :missing })
      }

      if not listed.all(
        source => given.period.first.day <= run.row(source).day <= given.period.last.day
      ) {
        expected.push(Disagreement { entry_index, export_name: given.name, kind: :outside_period })
      }
    }
  }

  expect run.history.disagreements == expected.sorted_by(found => found.kind is :outside_period)
}

test "fields that are neither stable nor lasting never change how many entries there are" (
  drawn: Drawn,
) {
  Joined { exports, window, history } = join_drawn(drawn)

  // The export's name keeps two exports that differed only in their memos from becoming the same.
  rewritten = exports.map(given => Export {
    ..given,
    rows: given.rows.map(row => Payment { ..row, memo: given.name }),
  })

  expect stitch.join(rewritten, window).entries.size == history.entries.size
}

// The position of the export with the most rows like this one, and among equals, of the last.
fn fullest_export(exports: [Export<Payment>], row: Payment) -> Int {
  counts = exports.map(given => given.rows.count(other => look_alike(other, row)))
  counts.find_last_where(count => count == counts.max()) else panic("the row is in some export")
}

test "entries are shown from the fullest export and in its order, with their sources in order" (
  drawn: Drawn,
) {
  run = join_drawn(drawn)
  var positions = List<(Int, Int, Int)>()
  for entry in run.history.entries {
    fullest = fullest_export(run.exports, entry.row)
    shown = entry.sources.first_where(source => source.export_name == run.exports[fullest].name)
      else panic("the fullest export lists each of its look-alikes")
    expect entry.row == run.row(shown)
    positions.push((entry.row.day, fullest, shown.row_index))

    expect entry.sources.map(source => source.export_name)
      == run.exports.map(given => given.name).filter(name => is_from(entry, name))
  }

  expect positions.is_sorted()
}
