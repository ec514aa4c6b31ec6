// Compares the pairs that join makes with the best of all the ways to pair the same rows.

import random
import stitch { Export, Source, Window }
import ./arbitrary { Joined, may_become }
import ./samples { Payment, days, download }

// The provisional sources of an entry, or its final ones.
data Form { entry_index: Int, row: Payment, sources: List<Source> }

// Delays are squared, so two short ones are closer than one long one.
data Score { pairs: Int = 0, squared_delays: Int = 0 }

fn Score.with_pair(self, provisional: Form, final: Form) -> Score {
  delay = final.row.day - provisional.row.day
  Score { pairs: @pairs + 1, squared_delays: @squared_delays + delay * delay }
}

fn Score.beats(self, other: Score) -> Bool {
  (@pairs, -@squared_delays) > (other.pairs, -other.squared_delays)
}

fn forms(run: Joined, is_provisional: Bool) -> List<Form> {
  var found = List<Form>()
  for entry_index, entry in run.history.entries {
    sources = entry.sources.filter(source => source.is_provisional == is_provisional)
    if not sources.is_empty() {
      found.push(Form { entry_index, row: run.row(sources[0]), sources })
    }
  }

  found
}

fn can_pair(run: Joined, provisional: Form, final: Form, must_be_exact: Bool) -> Bool {
  if must_be_exact and provisional.row.cents != final.row.cents { return false }
  are_side_by_side =
    provisional.sources.any(a => final.sources.any(b => a.export_name == b.export_name))
  may_become(provisional.row, final.row, run.window)
    and not are_side_by_side
    and not run.outlasts(provisional.sources, final.sources)
}

// Tries each partner for the first provisional form, and also tries giving it none.
fn best_score(provisionals: [Form], finals: [Form], is_allowed: fn(Form, Form) -> Bool) -> Score {
  first = provisionals.first() else return Score {}
  var best = best_score(provisionals[1..], finals, is_allowed)
  for at, final in finals {
    if not is_allowed(first, final) { continue }
    score = best_score(provisionals[1..], finals[..at] + finals[at + 1..], is_allowed)
      .with_pair(first, final)
    if score.beats(best) { best = score }
  }

  best
}

// Scores the allowed pairs that join made, and takes them out of the lists.
fn take_pairs(
  edit provisionals: List<Form>,
  edit finals: List<Form>,
  is_allowed: fn(Form, Form) -> Bool,
) -> Score {
  var score = Score {}
  for provisional in take replace(edit provisionals, []) {
    if finals.find_where(final => final.entry_index == provisional.entry_index) is some(at)
        and is_allowed(provisional, finals[at]) {
      score = score.with_pair(provisional, finals.remove(at))
    } else {
      provisionals.push(provisional)
    }
  }

  score
}

// Most rows are from one payee, and an export's rows are mostly provisional or mostly final, so
// that they compete for partners.
fn crowded_export(edit rng: random.Rng, nth: Int) -> Export<Payment> {
  rows = List.filled_by(1 + rng.below(5), _ => Payment {
    day: 1 + rng.below(7),
    payee: if rng.below(8) == 0 { "cafe" } else { "diner" },
    cents: if rng.below(2) == 0 { 350 } else { 400 + nth },
    card: if rng.below(8) == 0 { 2222 } else { 1111 },
    is_pending: (nth % 2 == 0) != (rng.below(6) == 0),
  })

  download("{nth}", days(1, 3 + rng.below(8), ends_partway: rng.below(3) == 0), rows)
}

// One way to make the exact pairs, and the best loose pairs that it leaves room for.
data Pairing { exact: Score, loose: Score }

// Lists every way to make the exact pairs. The `passed` provisional forms were given no exact
// partner.
fn all_pairings(
  run: Joined,
  provisionals: [Form],
  finals: [Form],
  passed: [Form],
) -> List<Pairing> {
  first = provisionals.first() else {
    loose = best_score(passed, finals, (a, b) => can_pair(run, a, b, false))
    return [Pairing { exact: Score {}, loose }]
  }

  var found = all_pairings(run, provisionals[1..], finals, passed + [first])
  for at, final in finals {
    if not can_pair(run, first, final, true) { continue }
    for rest in all_pairings(run, provisionals[1..], finals[..at] + finals[at + 1..], passed) {
      found.push(Pairing { ..rest, exact: rest.exact.with_pair(first, final) })
    }
  }

  found
}

test "no other pairing has more exact pairs, or else more pairs, or has closer dates at no cost" (
  seed: u64,
) {
  var rng = random.new(seed)
  for _ in 0..30 {
    window = Window { days_before: u16(rng.below(4)), days_after: u16(rng.below(6)) }
    run = Joined(List.filled_by(2 + rng.below(3), nth => crowded_export(edit rng, nth)), window)

    var provisionals = forms(run, true), finals = forms(run, false)
    ways = all_pairings(run, provisionals, finals, [])
    closest_exact = best_score(provisionals, finals, (a, b) => can_pair(run, a, b, true))
    exact = take_pairs(edit provisionals, edit finals, (a, b) => can_pair(run, a, b, true))
    closest_loose = best_score(provisionals, finals, (a, b) => can_pair(run, a, b, false))
    loose = take_pairs(edit provisionals, edit finals, (a, b) => can_pair(run, a, b, false))

    expect ways.map(way => (way.exact.pairs, way.loose.pairs)).max() == (exact.pairs, loose.pairs)
    expect loose == closest_loose
    expect exact == closest_exact
      or ways.any(way => way.exact == closest_exact and way.loose.pairs < loose.pairs)

    // A pair that's left is one that wasn't allowed.
    expect not provisionals.any(a => finals.any(b => a.entry_index == b.entry_index))
  }
}
