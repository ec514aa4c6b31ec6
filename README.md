# stitch
Joins overlapping exports of records that have no identifiers, such as a bank's downloads. It removes the overlap, and keeps the rows that really did happen twice. You get one history, the sources of each row, the days that aren't covered, and the places where the exports disagree. `settle` then says which rows count toward your total.

Add it to your program with `stet add PATH/TO/THIS/FOLDER local/stitch`. It uses no files, clock or network.

## An example
```stet
import local/stitch { Export, Period }
import time { Date }

data Payment { day: Date, payee: Text, cents: Int, is_pending: Bool = false }

Payment is stitch.Record {
  fn date(self) -> Date { @day }
  fn stable_fields(self) -> (Text, Int) { (@payee, @cents) }
  fn is_provisional(self) -> Bool { @is_pending }
}

fn march(day: Int) -> Date { Date { year: 2026, month: 3, day } }

test "both coffees are kept, and the bus fare is counted once" {
  coffee = Payment { day: march(6), payee: "Cafe", cents: 350 }
  held = Payment { day: march(9), payee: "Bus", cents: 200, is_pending: true }
  fare = Payment { day: march(11), payee: "Bus", cents: 200 }

  // The first export was downloaded before the 10th was over.
  until_download = Period(march(1), march(10), ends_partway: true)
  history = stitch.join([
    Export { name: "first", period: until_download, rows: [coffee, coffee, held] },
    Export { name: "second", period: Period(march(5), march(20)), rows: [coffee, coffee, fare] },
  ])

  expect history.entries.map(entry => entry.row) == [coffee, coffee, fare]
  expect history.entries[2].sources.map(source => source.export_name) == ["first", "second"]

  // Show these four to your user whenever they aren't empty.
  expect history.gaps == [] and history.disagreements == []
  expect history.possible_repeats == [] and history.unconfirmed_pairs == []
}
```
demo/main.stet is a whole program, which reads CSV and prints every part of the result.

## What you pass in
`stitch.join(exports, window, in_date_order)` takes the exports in the order given, so give the oldest download first, or set `in_date_order` (below). It fails with `NameClash` if two different ones have the same name.

A `Period` includes its first and last days. Say `ends_partway` if the export was downloaded on its last day, and `starts_partway` if it was cut down to its latest rows.

Your type of row is a `stitch.Record`. It can't hold floats, so use a Decimal for an amount.

| Member | What it returns |
|-|-|
| `date` | The date by which exports select their rows. |
| `stable_fields` | The fields that are the same in every export of a row. Leave out a running balance or a category. |
| `is_provisional` (optional) | Whether a final row may later replace this one. |
| `lasting_fields` (optional) | The fields that last, if stable ones may change when a row becomes final, as a tip changes an amount. Rows that differ in them are never copies of one row, and having none is a value of its own. |

The window is optional. By default a final row may be dated up to 7 days after its provisional form, and not before it. `Window { days_before: 1, days_after: 30 }` allows more.

## What you get back
| Field of `History` | What it holds |
|-|-|
| `entries` | The rows, in order of date. Each has its `sources`: an `export_name`, a `row_index` from 0, and whether that row `is_provisional`. |
| `gaps` | The runs of days that no export fully covers, from the earliest period's start to the latest one's end. Each says whether it `is_partly_covered`. |
| `disagreements` | An `entry_index`, an `export_name` and a `kind`. It's `:missing` if the export fully covers the entry's date and lists it in no form, and `:outside_period` if the export lists it on a date outside its own period. The entry stays in the history. Among look-alikes, counts alone decide which is missing, so the report may name a twin of the missing row. |
| `possible_repeats` | The indexes of entries that may each be several rows, because they were merged from different parts of a day that no export fully covers. A download of the whole day settles it. |
| `unconfirmed_pairs` | The indexes, in ascending order, of entries that may each hide a row. Each replaced a provisional row, and no export that lists its final row fully covers the provisional row's date. |

## How it decides
1. An export with the same period and rows as one given before it is left out.
2. Rows *look alike* if they have the same date, stable fields and lasting fields, and are both final or both provisional. Look-alikes are counted in each export, and the largest count is how many there were.
3. Provisional rows are paired with final rows in the window that have the same stable fields. It makes as many pairs as it can, and prefers close dates. The rest are then paired by their lasting fields, and an exact match gives up the closest date if that makes room for another pair. An exact match is never broken up for two loose ones. Rows that one export lists side by side are never paired.
4. A final row doesn't replace a provisional row that's listed by an export *later* than the first one taken that lists the final row. An export is later than another if it's taken after it and its last day isn't earlier, whether or not either ends partway.

**Which look-alike is merged with which is a guess.** Exports are lined up from the one with the fewest. Rows that are equal in every field are merged first. Then the first row left in one file goes with the first row left in the file lined up just before it, and so on, and any over are new entries. So if a bank both rewrites look-alikes and reorders them, they're merged crosswise, and a decision may fall on the wrong one.

**Lasting fields have two limits:**
- **A row whose lasting fields change between exports counts as two rows.**
- **An exact match can cross cards,** since it needs only the same stable fields. So if you have several cards, name the card as stable as well as lasting.

**Which export is later goes by your order and your periods,** since `join` can't tell when a file was really downloaded. If two exports end on the same day and the newer one is taken first, a purchase that became final between them is counted twice. And a newer download that ends sooner isn't later, so an older final row can still replace its provisional one.

Without identifiers, a pair is an inference. If a row's real final form is in no export, a later look-alike may be taken for it, and the history is then one row short. That can happen without any gap, so check `unconfirmed_pairs`.

- **To settle one, add a single download that fully covers the provisional row's date and reaches the final row's.** It either confirms the pair or brings back the hidden row. A download of the provisional date alone can't confirm it. The entry's sources lead to the provisional row.
- A row that becomes final on the day of a download that ends partway is listed too, if it was provisional on that same date. The next download that has the whole day settles it.
- To have fewer of them, start each download on or before the date of the last one's oldest provisional row.
- If your bank never changes a row's date, use a window of 0 days, `Window { days_after: 0 }`. No other day's row can then be taken for it.
- A pair that isn't listed is still an inference. A canceled hold and a later purchase that matches it look just like one purchase.

## Settling disagreements
A disputed row stays in the history, so a canceled hold would be in its total. `stitch.settle(exports, window, decisions, withdraw_final, in_date_order)` joins the exports, and says which entries count. Only `exports` is required. With `Payment` and `march` as above:
```stet
import local/stitch { Decision, Export, Period }

test "the total leaves out a canceled hold and a charge that was corrected" {
  hold = Payment { day: march(8), payee: "Hotel", cents: 10_000, is_pending: true }
  wrong = Payment { day: march(5), payee: "Shop", cents: 4000 }
  right = Payment { day: march(5), payee: "Shop", cents: 3900 }
  exports = [
    Export { name: "first", period: Period(march(1), march(10)), rows: [wrong, hold] },
    Export { name: "second", period: Period(march(1), march(20)), rows: [right] },
  ]

  // The hold is withdrawn, but a posted row that vanishes is left to you.
  expect stitch.settle(exports).open.size == 1

  // Save your decisions, and pass them again as you add downloads.
  decisions = [Decision { export_name: "first", row_index: 0, action: :drop }]
  settled = stitch.settle(exports, decisions: decisions)
  expect settled.dropped.map(dropped => dropped.reason) == [:decision(0), :withdrawn("second")]
  expect settled.kept_rows().sum(payment => payment.cents) == 3900

  // Show these two to your user whenever they aren't empty.
  expect settled.open == [] and settled.lapsed == []
}
```
An export *lists* an entry if it's among its sources. An entry is **withdrawn** if it's reported missing from an export that's later than every export that lists it. Only provisional entries are withdrawn, unless you set `withdraw_final`. An entry in `unconfirmed_pairs` is never withdrawn, since it may stand for a second row.

A **decision** names an export and a row of it, from 0, and says `:keep` or `:drop`.
- It applies to the entry that has that row as a source, disputed or not, and overrules withdrawal.
- It may name an export that's left out as a repeat, which stands for its first copy.
- It *lapses* if its row is provisional and has been replaced, and then has no effect. So dropping a hold doesn't hide the charge if it posts after all.
- Of several on one entry that haven't lapsed, the last wins.
- The first that names no export given, or no row of it, fails the call with `UnknownRow { export_name, row_index }`. A `NameClash` comes before that.

| Field of `Settlement` | What it holds |
|-|-|
| `history` | Exactly what `join` gives with the same `in_date_order`. Its gaps, possible repeats and unconfirmed pairs still need a look. |
| `kept` | The indexes of the entries that aren't dropped, ascending. `kept_rows()` returns their rows. |
| `dropped` | An `entry_index`, ascending, and a `reason`. That's `:decision(index)` for the winning decision, or `:withdrawn(export_name)` for the first export taken that withdraws it. |
| `open` | The disagreements that still need you, in the history's order. It leaves out those whose entry is dropped or has a winning decision, and *late arrivals*: `:missing` ones where some export that lists the entry is later than the one that lacks it. |
| `lapsed` | The indexes of the lapsed decisions, ascending. |

**The limits:**
- **Withdrawal trusts your order and your periods.** A file that's cut short, or leaves out pending rows, can withdraw real ones.
- **A decision names a place in a file, so that file mustn't change.** Keep passing it under the same name, with its rows in the same order.
- **Among look-alikes, a decision may fall on a twin.** If you drop one of two identical holds and a later export lists just one, the other may be the one that's withdrawn, and then neither is kept.
- A hold that you keep stays until it's replaced. If its charge isn't paired with it, as when it posts outside the window, both are kept.

## Downloads in no particular order
If you read your downloads from a folder, set `in_date_order` on `join` or `settle`. It's false by default. With `Payment` and `march` as above:
```stet
import local/stitch { Export, Period }

test "a canceled hold is withdrawn, though the newer download is listed first" {
  hold = Payment { day: march(8), payee: "Hotel", cents: 10_000, is_pending: true }
  exports = [
    Export { name: "newer", period: Period(march(1), march(20)), rows: List<Payment>() },
    Export { name: "older", period: Period(march(1), march(10)), rows: [hold] },
  ]

  expect stitch.settle(exports, in_date_order: true).kept_rows() == []
  expect stitch.settle(exports).kept_rows() == [hold]
}
```
The exports are then taken in this order, in which the start of a period plays no part:
1. By last day, earliest first.
2. If that's the same, one that ends partway comes before one that doesn't.
3. Then by name, comparing Unicode code points from the left. So "10" is before "2", "B" is before "a", and "card" is before "card 2".

That decides which export is later, which version of a row is shown, the order of a day's entries, of sources and of disagreements, and which export is named for a withdrawal. Rows keep their places in their exports, and your decisions keep their order and indexes. A call fails just as it would without the option.

**The limits:**
- **Periods and names only suggest when a file was downloaded.** A fresh download of an old period is taken for an old one, and between two that end alike, the name decides.
- **If one export is there under two names, the one given first counts,** so that a copy given after it changes nothing. Its name is the one that's shown and sorted by, which can change the total if another export ends alike and has a name between the two. To get the same answer on every machine from such a folder, sort its list of files first, or delete the copy.

## Naming columns at run time
If your users choose the fields, `columns` reads a CSV file into rows that you can join.
```stet
import local/stitch/columns { Layout, Marker }

test "rows are read by the names of their columns" {
  layout = Layout {
    date: "Date",
    stable: ["Payee", "Amount"],
    provisional: Marker { column: "Status", value: "Pending" },
    lasting: ["Payee"],
    same_sign: "Amount",
  }

  rows = columns.read_csv("Date,Payee,Amount,Status\n2026-03-09,Diner,20.00,Pending\n", layout)
  expect rows[0].is_provisional and rows[0].get("Amount") == "20.00"
}
```
Cells are compared as text, so 3.5 and 3.50 differ. For dates in another format, set the layout's `read_date` to a function of your own.

`same_sign` is optional, and keeps a refund from replacing a pending charge. Rows are then paired by their lasting columns only if their cells in that column are of the same kind: blank, negative (holding `-`, `−` or `(` anywhere), or anything else. **Marks such as CR aren't read.** Exact matches ignore the option, and it never pairs rows whose lasting columns are all blank. For other rows, the kind counts as one of their lasting fields.

## What's proved
These are proved of what `join` returns, for any exports and any window, with `in_date_order` or without it. An export with the same period and rows as one given before it isn't counted, whatever its name. The counts below treat look-alikes as copies of one row.

- Adding an export again, anywhere after its first copy, gives the same result.
- `join` fails exactly when two different exports share a name.
- Each row of each export is a source of exactly one entry, and each source is a real row. No entry has two rows of one export.
- The overlap is counted once. A final row appears as often as in the export that has it most often. So does a provisional row, if you include the entries that replaced it.
- Two provisional rows, or two final rows, whose lasting fields differ are never sources of one entry.
- An entry shows one of its sources. The others look like that one, or like a provisional row that it replaced.
- Only a final row replaces a provisional one, and it replaces at most one. It's within the window, and has the same stable or lasting fields.
- A final row never replaces a provisional row that's listed by an export later than the first one taken that lists the final row.
- An entry is reported as missing from exactly the exports that fully cover its date and aren't among its sources.
- If an export fully covers a row's date and has fewer copies of it than another export, each copy that it lacks is reported. The only excuse is a pair: the export has that copy in its provisional form, or the copy was provisional and has been replaced.
- `unconfirmed_pairs` has exactly the entries that replaced a provisional row whose date isn't fully covered by any export that lists their final row. They're in ascending order, each once.
- The gaps hold exactly the days that no export fully covers, between the earliest start and the latest end, and each is rightly marked as partly covered or not.

These are proved of `settle`, for any decisions too, with or without each of `withdraw_final` and `in_date_order`.

- Adding an export again, anywhere after its first copy, gives the same result.
- It fails with `NameClash` exactly when `join` does, and otherwise exactly when a decision names no row. `UnknownRow` gives the first such decision's name and index.
- Its history is the one that `join` gives. Each entry is either kept or dropped, never both.
- An entry is dropped only if a decision says to drop one of its sources, or an export later than all that list it fully covers its date and lacks it.
- A final row is dropped only if a decision says to drop a final source of it, or `withdraw_final` is set.
- `kept`, `dropped`, `open` and `lapsed` hold exactly what "Settling disagreements" says, in that order, with one exception. If several exports would withdraw an entry, it's proved that one of them is named, and only tested that it's the first one taken.

These are proved of `in_date_order`.

- With it, the exports that count are each taken once, by last day, then with one that ends partway first, and then by name. So none is taken before one that ends on an earlier day. Without it, they're taken in the order given.
- A decision names the same row with it as without it. That row may be paired differently, so the decision's effect can differ.
- A call fails with it exactly when it would without it, and with the same error.
- With it, shuffling the exports doesn't change the history or the settlement, unless one export is there under two names.

**Where the proofs stop.** They don't show that your total is right.

- **Finding the right pairs is only tested.** The proofs show that each pair is allowed, and not that any is made. A missed pair can count a purchase twice, and a wrong one can hide a row. Neither is sure to be reported.
- **Which look-alike is merged with which is only tested.** The rules about which exports list an entry, and so about what's withdrawn, go by that choice.
- They trust your periods, the order in which exports are taken, and what your `Record` says about each row.
- They're for calls that don't panic.
- They're checked for a sample type of row (proved.stet), and not for your own. They're also checked for the rows that `columns` reads, except those about adding an export again, shuffling and giving the same error.

**Also checked on every call,** whatever the type of row: once rows are merged and paired, each is in exactly one group, and no group has two rows of one export. A bug there would panic. Making the entries from those groups is proved, and isn't checked again.

**Only tested:**

| What | How |
|-|-|
| There are as many exact pairs as there can be, and then as many loose ones. They have the closest dates, unless that could lose a pair. | Against a search of every possible pairing, with generated exports and windows. Also against a simulated bank whose true history is known. The search for the closest pairs is compared with the standard library's, on generated networks. |
| Fields that are neither stable nor lasting don't change the number of entries, unless they make one export a repeat of another. | On generated exports and windows. A simulated bank with four cards, whose memos come and go, has to give each purchase once, on its own card. |
| Adding a statement of final rows that an earlier export has doesn't change the number of entries. | On generated exports and windows. |
| A purchase that a pair hides isn't lost without a warning. | With a simulated bank that cancels nothing, and downloads that may not overlap, the history is never short by more purchases than it has `unconfirmed_pairs`. |
| `possible_repeats` | Against its rule on generated exports, and against what really happened when days are cut at either end or both. |
| Equal look-alikes are merged first, and the rest in the order of their files. | On generated exports, each against the one lined up before it. |
| Which version is shown, the order of the other results, that nothing is reported twice, and `:outside_period` | On examples and generated exports. |
| The kept rows are the ones that really happened, and `kept_rows()` returns them. | With a simulated bank that cancels holds, and downloads that overlap, the kept rows of each finished day are the bank's own. All of `settle` is also compared with a slow model, on generated exports and decisions. |
| With `in_date_order`, the version shown and the order of entries, sources and disagreements go by that order. | Shuffled exports have to give what the slow model gives for the same exports in order. A shuffled folder of the simulated bank's downloads, at most one a day, has to give the bank's own rows. |
| Reading CSV with `columns` | Generated files, with their columns shuffled and padded, have to give the same entries as the rows that they were written from. |
| `same_sign` | On every two of a list of cells of each kind, with the option and without it. |
| Speed | test/large.stet joins a million rows, which takes about a second or less. It also settles half a million rows with ten thousand decisions. That takes about as long as joining them, or up to twice as long (0.4 s) if every row is withdrawn. Ten years of daily downloads, shuffled and taken in date order, take about as long as they do in order (0.8 s). test/tips.stet and test/polling.stet check how the time grows with tips and with many exports (below). |
| A program can import this without proving anything about its rows | test/importer.sh proves one whose `Record` may panic. |

## Speed
**Many small downloads.** Ten years of hourly ones (87,600 exports, mostly repeats) settle in about 0.1 s, with `in_date_order` or without it. 100,000 that all differ take under half a second. Twice as many take about twice as long.

**Tips.** These times are for daily downloads of the last 5 days, with one payee, 19 amounts and about 50 purchases a day, of which one in five is tipped. Ten years is 1.4 million rows. They include reading the CSV, and each is the middle one of three accounts.

| Lasting fields | `days_after` | 10 years, no tips | 5 years | 10 years | 20 years |
|-|-|-|-|-|-|
| The payee | 7 | 4.9 s | 2.4 s | 6.5 s | 10.6 s |
| The payee | 30 | 5.0 s | 3.7 s | 7.8 s | 16.6 s |
| None | 7 | 3.1 s | 1.6 s | 3.1 s | 5.7 s |
| None | 30 | 2.6 s | 1.9 s | 4.5 s | 9.5 s |

With a window of 30 days, the time can grow faster than the history, since making room for one more pair may mean moving others over years. With lasting fields, going from 10 years to 20 took from two to four times as long, by the account and the type of row, and at worst 22 s.
