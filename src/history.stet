// What the caller gets back: one history, the sources of each row, and what needs a second look.

part proofs/history

import ./coverage { Days, whole_days }
import ./exports { Export, Record, have_distinct_names, is_largest_count, look_alike }
import ./gaps { Gap, are_gaps_of, find_gaps }
import ./overlap { Event, Place, accounts_for_every_row, row_at }
import ./pairing { Window, is_one_thing }
import ./rules
import ./proofs/counting { count_in_step }
import ./period { DayPart, covered_part, fully_covers }

pub data History<Row> {
  // In order of date.
  entries: List<Entry<Row>>,
  // The days that no export fully covers, between the first that any covers and the last.
  gaps: List<Gap>,
  // In order of kind, then of entry, and then of export.
  disagreements: List<Disagreement>,
  // The indexes of entries that may each stand for several rows, because they were merged from
  // different parts of a day that no export fully covers.
  possible_repeats: List<Size>,
  // The indexes, in ascending order, of entries that replaced a provisional row whose date isn't
  // fully covered by any export that lists the final one. Each may be two things.
  unconfirmed_pairs: List<Size>,
}

// One thing that happened. Its sources are in the order in which their exports were taken, and
// include any provisional rows that it replaced.
pub data Entry<Row> { row: Row, sources: List<Source> }

// Whether this export lists the entry, in its final form or a provisional one. An export that was
// left out as a repeat lists nothing.
pub fn Entry.is_from(self, export_name: Str) -> Bool {
  @sources.any(source => source.export_name == export_name)
}

// A row of an export. The index counts from 0.
pub data Source { export_name: Text, row_index: Size, is_provisional: Bool }

// An export that's at odds with the entry at this index.
pub data Disagreement { entry_index: Size, export_name: Text, kind: DisagreementKind }

// :missing means that the export fully covers the entry's date, and doesn't list it in any form.
// :outside_period means that the export lists it, on a date that isn't in the export's period.
pub type DisagreementKind = missing | outside_period

pub fn history_of<Row: Record>(
  exports: [Export<Row>],
  take events: List<Event>,
  window: ProofOnly<Window>,
) -> History<Row> {
  // Nobody would notice a lost row, so a bug that loses one has to panic. This stays beside the
  // proofs, which only cover the types of row that they're run for.
  require accounts_for_every_row(exports, events)

  spec is_sound = have_distinct_names(exports) and are_events_of(exports, old events, window)

  claim if is_sound { rules.are_kept(exports, result.entries, window) }
  claim if is_sound {
    rules.lists_unconfirmed_pairs(exports, result.entries, result.unconfirmed_pairs)
  }

  claim reports_what_is_missing(result, exports)
  claim are_gaps_of(result.gaps, exports.map(given => given.period))

  put_in_order(exports, edit events, window)
  entries = entries_of(exports, events)
  prove if is_sound { rules.are_kept(exports, entries, window) } by {
    entries_keep_the_rules(exports, events, entries, window)
  }

  periods = exports.map(given => given.period)
  gaps = find_gaps(periods)
  disagreements = find_missing(exports, entries) + find_outside_period(exports, events)

  whole = whole_days(periods)
  var possible_repeats = List<Size>()
  for at, event in events {
    if may_be_repeat(exports, whole, event) { possible_repeats.push(at) }
  }

  unconfirmed_pairs = find_unconfirmed(exports, events)
  History { entries, gaps, disagreements, possible_repeats, unconfirmed_pairs }
}

fn put_in_order<Row: Record>(
  exports: [Export<Row>],
  edit events: List<Event>,
  window: ProofOnly<Window>,
) {
  claim if are_events_of(exports, old events, window) { are_events_of(exports, events, window) }

  events.sort_by(event => (event.shown.export_index, event.shown.row_index))
  events.sort_by_int(event => row_at(exports, event.shown).date().day_number())

  spec by_date = events
  for at in 0..events.size { events[at].places.sort_by_int(place => place.export_index) }

  prove if are_events_of(exports, by_date, window) { are_events_of(exports, events, window) } by {
    order_of_places_is_ignored(exports, by_date, events, window)
  }
}

fn entries_of<Row: Record>(exports: [Export<Row>], events: [Event]) -> List<Entry<Row>> {
  claim result.size == events.size
    and every at, entry in result { is_entry_of(exports, events[at], entry) }

  events.map(event => entry_of(exports, event))
}

fn entry_of<Row: Record>(exports: [Export<Row>], event: Event) -> Entry<Row> {
  claim is_entry_of(exports, event, result)

  sources = event.places.map(place => Source {
    export_name: exports[place.export_index].name,
    row_index: place.row_index,
    is_provisional: row_at(exports, place).is_provisional(),
  })

  Entry { row: row_at(exports, event.shown), sources }
}

fn find_missing<Row: Record>(exports: [Export<Row>], entries: [Entry<Row>]) -> List<Disagreement> {
  claim every report: Disagreement {
    result.has(report) == is_truly_missing(exports, entries, report)
  }

  names_by_day = names_covering(exports, entries.map(entry => entry.row.date().day_number()))

  var found = List<Disagreement>()
  for entry_index, entry in entries {
    // The entries so far have exactly their true reports.
    invariant every report: Disagreement {
      found.has(report)
        == (report.entry_index < entry_index and is_truly_missing(exports, entries, report))
    }

    listers = Set.of(entry.sources.map(source => source.export_name[..]))
    covering = names_by_day[entry.row.date().day_number()]
    for at, export_name in covering {
      invariant every report: Disagreement {
        is_done = report.entry_index < entry_index
          or (report.entry_index == entry_index and covering[..at].has(report.export_name))
        found.has(report) == (is_done and is_truly_missing(exports, entries, report))
      }

      if not listers.has(export_name) {
        found.push(Disagreement { entry_index, export_name, kind: :missing })
      }
    }
  }

  found
}

// Returns the names of the exports that fully cover each of these days, in the exports' order.
fn names_covering<Row: Record>(
  exports: [Export<Row>],
  take days: List<Int>,
) -> Map<Int, List<Text>> {
  claim every day, names in result {
    every name: Text { names.has(name) == is_covered_by(exports, name, day) }
  }

  days.sort()
  days.dedup()
  var names = List.filled(days.size, List<Text>())
  for done, given in exports {
    invariant names.size == days.size and every nth, day in days {
      every name: Text {
        names[nth].has(name) == is_covered_by(exports[..done], name, day)
      }
    }

    start = days.partition_point(day => day < given.period.first.day_number())
    end = days.partition_point(day => day <= given.period.last.day_number())
    for at in start..end {
      invariant names.size == days.size and every nth, day in days {
        every name: Text {
          is_added = nth < at and name == given.name and fully_covers(given.period, day)
          names[nth].has(name) == (is_added or is_covered_by(exports[..done], name, day))
        }
      }

      if covered_part(given.period, days[at]) is :whole { names[at].push(given.name) }
    }
  }

  var by_day = Map<Int, List<Text>>()
  for at, day in days { by_day[day] = names[at] }

  by_day
}

fn find_outside_period<Row: Record>(exports: [Export<Row>], events: [Event]) -> List<Disagreement> {
  claim every report in result { report.kind is :outside_period }

  var found = List<Disagreement>()
  for entry_index, event in events {
    for place in event.places {
      given = exports[place.export_index]
      if part_of_day(given, given.rows[place.row_index]) is :nothing {
        found.push(Disagreement { entry_index, export_name: given.name, kind: :outside_period })
      }
    }
  }

  found
}

// A paired event's provisional rows may have been merged on another day than the one it's shown on.
fn may_be_repeat<Row: Record>(exports: [Export<Row>], whole: Days, event: Event) -> Bool {
  shown = row_at(exports, event.shown)
  if is_merged_in_doubt(exports, whole, event, shown) { return true }
  replaced_row(exports, event) is some(replaced)
    and is_merged_in_doubt(exports, whole, event, replaced)
}

// Returns the provisional row that the event's final one replaced, if there is one.
fn replaced_row<Row: Record>(exports: [Export<Row>], event: Event) -> read Row? {
  if not event.is_paired { return none }
  row_at(exports, try event.places.first_where(place => row_at(exports, place).is_provisional()))
}

// Whether the event's rows with this row's date may be from parts of that day that don't overlap.
fn is_merged_in_doubt<Row: Record>(
  exports: [Export<Row>],
  whole: Days,
  event: Event,
  row: Row,
) -> Bool {
  same_day = event.places.filter(place => row_at(exports, place).date() == row.date())
  parts = same_day.map(place => part_of_day(exports[place.export_index], row))
  not must_nest(parts) and not whole.has(row.date().day_number())
}

// Whether one of these parts of a day is sure to contain the others, so that its count is right for
// them all.
fn must_nest(parts: [DayPart]) -> Bool {
  parts.size <= 1
    or parts.has(:whole)
    or parts.all(part => part is :beginning)
    or parts.all(part => part is :end)
}

fn find_unconfirmed<Row: Record>(exports: [Export<Row>], events: [Event]) -> List<Size> {
  claim every nth in 1..result.size { result[nth - 1] < result[nth] }
  claim every at: Size {
    result.has(at) == (at < events.size and lacks_confirmation(exports, events[at]))
  }

  var found = List<Size>()
  for at, event in events {
    invariant every done: Size {
      found.has(done) == (done < at and lacks_confirmation(exports, events[done]))
    }

    if is_unconfirmed_pair(exports, event) { found.push(at) }
  }

  found
}

// An export that has all of the provisional row's day would show that row if it were a different
// thing from the final one. One that lacks some of that day wouldn't.
fn is_unconfirmed_pair<Row: Record>(exports: [Export<Row>], event: Event) -> Bool {
  claim result == lacks_confirmation(exports, event)

  replaced = replaced_row(exports, event) else return false
  not event.places.any(
    place => not row_at(exports, place).is_provisional()
      and part_of_day(exports[place.export_index], replaced) is :whole
  )
}

fn part_of_day<Row: Record>(given: Export<Row>, row: Row) -> DayPart {
  covered_part(given.period, row.date().day_number())
}

// Each entry is reported as missing from exactly the exports that fully cover its date and aren't
// among its sources.
pub spec fn reports_what_is_missing<Row: Record>(
  history: History<Row>,
  exports: [Export<Row>],
) -> Bool {
  every report: Disagreement {
    if report.kind is :missing {
      history.disagreements.has(report) == is_truly_missing(exports, history.entries, report)
    }
  }
}

// Whether the report says that an entry is missing from an export, and is right.
spec fn is_truly_missing<Row: Record>(
  exports: [Export<Row>],
  entries: [Entry<Row>],
  report: Disagreement,
) -> Bool {
  entry = entries.get(report.entry_index) else return false
  report.kind is :missing
    and is_covered_by(exports, report.export_name, entry.row.date().day_number())
    and every source in entry.sources { source.export_name != report.export_name }
}

spec fn is_covered_by<Row: Record>(exports: [Export<Row>], name: Str, day: Int) -> Bool {
  any given in exports { given.name == name and fully_covers(given.period, day) }
}
