// Compares the export that lacks an entry with the exports that list it, to see which is later.

import ./exports { Export, Record, have_distinct_names, is_later_by_name, position_of }
import ./history { Disagreement, History }

// :vanished means that the export which lacks the entry is later than all that list it.
// :late_arrival means that one which lists it is later than the one which lacks it.
pub type Timing = vanished | late_arrival | unclear

// Returns the timing of each of the history's disagreements.
pub fn timings_of<Row: Record>(exports: [Export<Row>], history: History<Row>) -> List<Timing> {
  claim if have_distinct_names(exports) { are_timings_of(exports, history, result) }

  ranks = ranks_by_name(exports)

  // An entry's disagreements are side by side, so its listers are only found once.
  var timings = List<Timing>(), entry_index = -1, listers = Listers([])
  for nth, report in history.disagreements {
    invariant timings.size == nth
    invariant if have_distinct_names(exports) {
      every done in 0..nth {
        is_timing_of(exports, history, history.disagreements[done], timings[done])
      }
    }

    invariant if history.entries.get(entry_index) is some(entry) {
      (every source in entry.sources { ranks.has(source.export_name) }) and every other: Rank {
        listers.has_one_later_than(other)
            == (any source in entry.sources { ranks[source.export_name].is_later_than(other) })
          and listers.are_all_earlier_than(other)
            == (every source in entry.sources { other.is_later_than(ranks[source.export_name]) })
      }
    }

    if report.entry_index != entry_index {
      entry_index = report.entry_index
      sources = history.entries[entry_index].sources
      listers = Listers(sources.map(source => ranks[source.export_name]))
    }

    timing: Timing = match report.kind {
      :missing => listers.timing_of(ranks[report.export_name])
      :outside_period => :unclear
    }

    spec listing = history.entries[entry_index].sources
    prove if have_distinct_names(exports) and report.kind is :missing {
      lacking = ranks[report.export_name]
      every source in listing {
        ranks[source.export_name].is_later_than(lacking)
            == is_later_by_name(exports, source.export_name, report.export_name)
          and lacking.is_later_than(ranks[source.export_name])
            == is_later_by_name(exports, report.export_name, source.export_name)
      }
    }

    prove if have_distinct_names(exports) { is_timing_of(exports, history, report, timing) }
    timings.push(timing)
  }

  timings
}

// What decides whether one export is later than another. The position is in the order taken.
data Rank { position: Size, last_day: Int }

spec fn Rank.is_later_than(self, other: Rank) -> Bool {
  @position > other.position and @last_day >= other.last_day
}

fn ranks_by_name<Row: Record>(exports: [Export<Row>]) -> Map<Text, Rank> {
  claim if have_distinct_names(exports) {
    every name, rank in result {
      every other_name, other in result {
        rank.is_later_than(other) == is_later_by_name(exports, name, other_name)
      }
    }
  }

  var ranks = Map<Text, Rank>()
  for position, given in exports {
    invariant every name, rank in ranks {
      exports.get(rank.position) is some(found)
        and found.name == name
        and found.period.last.day_number() == rank.last_day
    }

    ranks[given.name] = Rank { position, last_day: given.period.last.day_number() }
  }

  prove if have_distinct_names(exports) {
    every name, rank in ranks { rank.position == position_of(exports, name) }
  }

  ranks
}

// The exports that list an entry. Thousands may list it and thousands lack it, so they're arranged
// to avoid comparing each with each.
type Listers {
  // In ascending order.
  last_days: List<Int>,
  // For each of those, the position in the order taken of the last export from there on.
  last_taken: List<Size>,
} where last_taken.size == last_days.size

fn Listers.new(take ranks: List<Rank>) -> Listers {
  claim every other: Rank {
    result.has_one_later_than(other) == (any rank in old ranks { rank.is_later_than(other) })
  }

  claim every other: Rank {
    result.are_all_earlier_than(other) == (every rank in old ranks { other.is_later_than(rank) })
  }

  ranks.sort_by_int(rank => rank.last_day)
  var last_taken = ranks.map(rank => rank.position)
  for at in reverse 1..ranks.size {
    invariant every from in 0..ranks.size {
      any nth in from..ranks.size { ranks[nth].position == last_taken[from] }
    }

    invariant every from in 0..ranks.size {
      every nth in from..ranks.size {
        if nth == from or from >= at - 1 { ranks[nth].position <= last_taken[from] }
      }
    }

    last_taken[at - 1] = max(last_taken[at - 1], last_taken[at])
  }

  Listers { last_days: ranks.map(rank => rank.last_day), last_taken }
}

fn Listers.timing_of(self, lacking: Rank) -> Timing {
  if @has_one_later_than(lacking) { return :late_arrival }
  if @are_all_earlier_than(lacking) { :vanished } else { :unclear }
}

fn Listers.has_one_later_than(self, other: Rank) -> Bool {
  ending_sooner = @last_days.partition_point(day => day < other.last_day)
  @last_taken.get(ending_sooner) is some(position) and position > other.position
}

fn Listers.are_all_earlier_than(self, other: Rank) -> Bool {
  last_day = @last_days.last() else return true
  other.position > @last_taken[0] and other.last_day >= last_day
}

pub spec fn are_timings_of<Row: Record>(
  exports: [Export<Row>],
  history: History<Row>,
  timings: [Timing],
) -> Bool {
  timings.size == history.disagreements.size and every nth, report in history.disagreements {
    is_timing_of(exports, history, report, timings[nth])
  }
}

spec fn is_timing_of<Row: Record>(
  exports: [Export<Row>],
  history: History<Row>,
  report: Disagreement,
  timing: Timing,
) -> Bool {
  (timing is :vanished) == has_vanished(exports, history, report)
    and (timing is :late_arrival) == is_late_arrival(exports, history, report)
}

// Whether the entry is reported missing from an export that's later than every one that lists it.
pub spec fn has_vanished<Row: Record>(
  exports: [Export<Row>],
  history: History<Row>,
  report: Disagreement,
) -> Bool {
  entry = history.entries.get(report.entry_index) else return false
  report.kind is :missing and every source in entry.sources {
    is_later_by_name(exports, report.export_name, source.export_name)
  }
}

pub spec fn is_late_arrival<Row: Record>(
  exports: [Export<Row>],
  history: History<Row>,
  report: Disagreement,
) -> Bool {
  entry = history.entries.get(report.entry_index) else return false
  report.kind is :missing and any source in entry.sources {
    is_later_by_name(exports, source.export_name, report.export_name)
  }
}
