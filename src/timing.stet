// Compares the export that lacks an entry with the exports that list it, to see which is later.

import ./exports { Export, Record, positions_by_name }
import ./history { History }

// :vanished means that the export which lacks the entry is later than all that list it.
// :late_arrival means that one which lists it is later than the one which lacks it.
pub type Timing = vanished | late_arrival | unclear

// Returns the timing of each of the history's disagreements.
pub fn timings_of<Row: Record>(exports: [Export<Row>], history: History<Row>) -> List<Timing> {
  positions = positions_by_name(exports)
  ranks = List.filled_by(exports.size, position => Rank {
    position,
    last_day: exports[position].period.last.day_number(),
  })

  // An entry's disagreements are side by side, so its listers are only found once.
  var timings = List<Timing>(), entry_index = -1, listers = Listers([])
  for report in history.disagreements {
    if report.entry_index != entry_index {
      entry_index = report.entry_index
      sources = history.entries[entry_index].sources
      listers = Listers(sources.map(source => ranks[positions[source.export_name]]))
    }

    timings.push(match report.kind {
      :missing => listers.timing_of(ranks[positions[report.export_name]])
      :outside_period => :unclear
    })
  }

  timings
}

// What decides whether one export is later than another.
data Rank { position: Size, last_day: Int }

// The exports that list an entry. Thousands may list it and thousands lack it, so they're arranged
// to avoid comparing each with each.
type Listers {
  // In ascending order.
  last_days: List<Int>,
  // For each of those, the greatest position of an export from there on.
  last_given: List<Size>,
}

fn Listers.new(take ranks: List<Rank>) -> Listers {
  ranks.sort_by_int(rank => rank.last_day)
  var last_given = ranks.map(rank => rank.position)
  for at in reverse 1..ranks.size { last_given[at - 1] = max(last_given[at - 1], last_given[at]) }
  Listers { last_days: ranks.map(rank => rank.last_day), last_given }
}

fn Listers.timing_of(self, lacking: Rank) -> Timing {
  if @has_one_later_than(lacking) { return :late_arrival }
  if @are_all_earlier_than(lacking) { :vanished } else { :unclear }
}

fn Listers.has_one_later_than(self, other: Rank) -> Bool {
  ending_sooner = @last_days.partition_point(day => day < other.last_day)
  @last_given.get(ending_sooner) is some(position) and position > other.position
}

fn Listers.are_all_earlier_than(self, other: Rank) -> Bool {
  last_day = @last_days.last() else return true
  other.position > @last_given[0] and other.last_day >= last_day
}
