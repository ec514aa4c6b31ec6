# stitch
This package joins overlapping exports of records that have no identifiers, such as a bank's downloads. Such files can't just be added together, since they share rows, and two identical rows on one day may both be real. It removes the overlap, keeps what really did happen twice, and replaces pending rows with their final forms. It then tells you which rows count toward your total, and what still needs a look.

Add it to your program with `stet add PATH/TO/THIS/FOLDER local/stitch`. It uses no files, clock or network.

## From downloads to a total
Describe your rows with `stitch.Record`. Then give `stitch.settle` each download with the days that it covers, oldest first. This is a whole program:
```stet
import local/stitch { Export, Period }
import time { Date }

data Payment { day: Date, payee: Text, dollars: Int, is_pending: Bool = false }

Payment is stitch.Record {
  fn date(self) -> Date { @day }
  fn stable_fields(self) -> (Text, Int) { (@payee, @dollars) }
  fn is_provisional(self) -> Bool { @is_pending }
}

fn march(day: Int) -> Date { Date { year: 2026, month: 3, day } }

fn describe(row: Payment) -> Text { "{row.day} {row.payee} ${row.dollars}" }

fn main() {
  coffee = Payment { day: march(6), payee: "Cafe", dollars: 4 }
  gym = Payment { day: march(7), payee: "Gym", dollars: 30 }
  hotel = Payment { day: march(8), payee: "Hotel", dollars: 100, is_pending: true }
  pending_fare = Payment { day: march(9), payee: "Bus", dollars: 2, is_pending: true }
  fare = Payment { day: march(11), payee: "Bus", dollars: 2 }

  // Each of these was downloaded before its last day was over.
  settled = stitch.settle([
    Export {
      name: "first",
      period: Period(march(1), march(10), ends_partway: true),
      rows: [coffee, coffee, gym, hotel, pending_fare],
    },
    Export {
      name: "second",
      period: Period(march(5), march(20), ends_partway: true),
      rows: [coffee, coffee, fare],
    },
  ])

  rows = settled.kept_rows()
  for row in rows { Console.print(describe(row)) }
  Console.print("Total: ${rows.sum(row => row.dollars)}")

  // Show your user all of these, since each can mean that the total is wrong.
  history = settled.history
  for gap in history.gaps { Console.print("Not fully covered: {gap.first} to {gap.last}") }
  for report in settled.open {
    row = history.entries[report.entry_index].row
    Console.print("Disputed by {report.export_name} ({report.kind.name}): {describe(row)}")
  }

  for index in history.possible_repeats + history.unconfirmed_pairs {
    Console.print("May hide another payment: {describe(history.entries[index].row)}")
  }
}
```
It prints this:
```text
2026-03-06 Cafe $4
2026-03-06 Cafe $4
2026-03-07 Gym $30
2026-03-11 Bus $2
Total: $40
Not fully covered: 2026-03-20 to 2026-03-20
Disputed by second (missing): 2026-03-07 Gym $30
```
Both coffees count, and the fare counts once. The hotel's hold is withdrawn, since it was pending and the second download lacks it. The gym's row is gone too, but it had posted, so it counts until you decide otherwise. To drop it, add `decisions: [stitch.Decision { export_name: "first", row_index: 2, action: :drop }]` to the call, and the total is $10. Save your decisions, and pass them again as you add downloads. Show your user any that turn up in `settled.lapsed`, since those no longer have an effect.

A total can also be wrong with no warning, so read [Limits](#limits) before you rely on one. demo/main.stet is a longer program, which reads CSV.

## What's proved, and what's only tested
The proofs show that no row is lost, that only rows which match are merged or paired, and that nothing is dropped without a cause. **They don't show that your total is right.** They hold for any exports, window, decisions and options, and the [Reference](#reference) explains their terms.

These are proved of the history that `join` and `settle` return. An export that repeats an earlier one isn't counted.
- Adding an export again, anywhere after its first copy, changes neither the history nor the settlement.
- Each row of each export is a source of exactly one entry, and each source is a real row. No entry has two rows of one export.
- The overlap is counted once. A final row appears as often as in the export that has the most of its look-alikes. So does a provisional row, if you include the entries that replaced it.
- An entry shows one of its sources. The others look like that one, or like a provisional row that it replaced. So two provisional rows, or two final rows, whose lasting fields differ are never one entry.
- Only a final row replaces a provisional one, and it replaces at most one. It's within the window, and has the same stable or lasting fields. No export later than the first one that lists the final row lists the provisional one.
- An entry is reported as missing from exactly the exports that fully cover its date and don't list it. If such an export has fewer copies of a row than another, each one that it lacks is reported, unless a pair could account for it.
- `gaps` holds exactly the days that the reference says, each rightly marked as partly covered or not, and `unconfirmed_pairs` holds exactly the entries that it says.

These are proved of settling, of failures and of the order of exports.
- `settle` returns the history that `join` does, and each entry is either kept or dropped, never both.
- An entry is dropped only if a decision says to drop one of its sources, or an export later than all that list it fully covers its date and lacks it. A final row is dropped only if a decision names a final source of it, or `withdraw_final` is set.
- `kept`, `dropped`, `open` and `lapsed` hold exactly what the reference says. If several exports would withdraw an entry, it's only tested that the one named is the first taken.
- A call fails with `NameClash` or `UnknownRow` exactly when the reference says, and with the same error whether or not `in_date_order` is set.
- Exports are taken in the order that the reference gives, and a decision names the same row in either order. With `in_date_order`, shuffling them changes nothing, unless one export is there under two names.

These are only tested, on examples and on generated exports.
- **Finding the right pairs is only tested,** against a search of every possible pairing. The proofs show that each pair is allowed, and not that any is made.
- **Which look-alike is merged with which is only tested.** What's withdrawn, and where a decision falls, go by that choice.
- The kept rows are compared with those of a simulated bank, which has tips, several cards and canceled holds. If it cancels nothing, the history is never short by more purchases than it has `unconfirmed_pairs`. All of `settle` is also compared with a slow model.
- A field that's neither stable nor lasting, such as a memo, doesn't change the number of entries, unless it decides whether an export is a repeat. Nor does adding a statement of final rows that an earlier export has.
- Tests also cover `possible_repeats`, `:outside_period`, `kept_rows`, `is_from`, which version of a row is shown, the order of the history's other lists, that nothing is reported twice, reading CSV, and speed.

The proofs trust your periods and what your `Record` says, and are about calls that don't panic. They're checked for the sample types of row in proved.stet and for the rows that `columns` reads, and not for your own. Those about adding an export again, shuffling and giving the same error are checked for just one sample type. For any type of row, each call checks that merging and pairing have put each row in exactly one group, with no two from one export, and panics if they haven't. Your own program has nothing to prove about its rows.

## Reference
`stitch.settle(exports, window, decisions, withdraw_final, in_date_order)` returns a `Settlement`, and `stitch.join(exports, window, in_date_order)` returns just its `History`. Only `exports` is required. Both fail with `NameClash` if two different exports have the same name.

### What you pass in
An `Export` has a `name`, a `period` and its `rows`, in any order. A `Period` includes its first and last days. Set `ends_partway` if the export was downloaded on its last day, and `starts_partway` if it was cut down to its latest rows.

Your type of row is a `stitch.Record`. It can't hold floats, so use an Int or a Decimal for an amount.

| Member | What it returns |
|-|-|
| `date` | The date by which exports select their rows. |
| `stable_fields` | The fields that are the same in every export of a row. Leave out a running balance or a category. |
| `is_provisional` (optional) | Whether a final row may later replace this one, as with a pending payment or *hold*. |
| `lasting_fields` (optional) | The fields that last, if stable ones may change when a row becomes final, as a tip changes an amount. Having none is a value of its own. |

By default, a final row may be dated up to 7 days after its provisional form, and not before it. `Window { days_before: 1, days_after: 30 }` allows more.

### The order of exports
Exports are *taken* in the order given. One is *later* than another if it's taken after it and its last day isn't earlier, whether or not either ends partway.

If you read your downloads from a folder, set `in_date_order`. They're then taken by last day, then with one that ends partway first, and then by the Unicode code points of their names, so "10" is before "2" and "B" is before "a". Rows and decisions keep their indexes.

### How rows are joined
1. An export with the same period and rows as one given before it is a *repeat*, whatever its name, and is left out.
2. Rows *look alike* if they have the same date, stable fields and lasting fields, and are both final or both provisional. Look-alikes are counted in each export, and the largest count is how many there were.
3. To choose which are merged, exports are lined up from the one with the fewest. Rows that are equal in every field are merged first. Then the first row left in one file goes with the first row left in the file lined up just before it, and so on, and any over are new entries.
4. Provisional rows are paired with final rows in the window that have the same stable fields. There are as many of these *exact* pairs as there can be. The rest are then paired *loosely*, by their lasting fields. Close dates are preferred, unless that would lose a pair.
5. Rows that one export lists side by side are never paired. Nor is a provisional row that's in an export later than the first one taken that has the final row.

### The history
| Field of `History` | What it holds |
|-|-|
| `entries` | The things that happened, in order of date. Each has a `row` and its `sources`, in the order taken. A source gives an `export_name`, a `row_index` from 0, and whether that row `is_provisional`. |
| `gaps` | The runs of days that no export fully covers, from the earliest period's start to the latest one's end. Each says whether it `is_partly_covered`. |
| `disagreements` | An `entry_index`, an `export_name` and a `kind`. It's `:missing` if the export fully covers the entry's date and doesn't list it, and `:outside_period` if the export lists it on a date outside its own period. The entry stays in the history. They're in order of kind, then of entry, and then of export. |
| `possible_repeats` | The indexes of entries that may each be several rows, because they were merged from different parts of a day that no export fully covers. A download of the whole day settles it. |
| `unconfirmed_pairs` | The indexes, ascending, of entries that may each hide a row. Each replaced a provisional row, and no export that lists its final row fully covers the provisional row's date. |

An export *lists* an entry if it's among the entry's sources, in either form. `entry.is_from(export_name)` says whether it does, and so is false for the name of an export that was left out as a repeat.

### The settlement
An entry is *withdrawn* if it's missing from an export that's later than every export that lists it. Only provisional entries are withdrawn, unless you set `withdraw_final`. An entry in `unconfirmed_pairs` is never withdrawn.

A `Decision` names an export and a row of it, from 0, and says `:keep` or `:drop`.
- It applies to the entry that has that row as a source, disputed or not, and overrules withdrawal. If it names a repeat, that stands for its first copy.
- It *lapses* if its row is provisional and has been replaced, so dropping a hold doesn't hide the charge if it posts after all. Of several on one entry that haven't lapsed, the last wins.
- The first that names no export given, or no row of it, fails the call with `UnknownRow { export_name, row_index }`. A `NameClash` comes before that.

| Field of `Settlement` | What it holds |
|-|-|
| `history` | What `join` gives, which includes the dropped entries. |
| `kept` | The indexes of the entries that aren't dropped, ascending. `kept_rows()` returns their rows. |
| `dropped` | An `entry_index`, ascending, and a `reason`. That's `:decision(index)` for the winning decision, or `:withdrawn(export_name)` for the first export taken that withdraws it. |
| `open` | The disagreements that still need you, in the history's order. It leaves out those whose entry is dropped or has a winning decision, and `:missing` ones where an export that lists the entry is later than the one that lacks it. |
| `lapsed` | The indexes of the lapsed decisions, ascending. |

### Naming columns at run time
If your users choose the fields, `columns` reads a CSV file into rows that you can join.
```stet
import local/stitch/columns { Layout, Marker }

test "rows are read by the names of their columns" {
  layout = Layout {
    date: "Date",
    stable: ["Payee", "Amount"],
    provisional: Marker { column: "Status", value: "Pending" },
    lasting: ["Payee"],
    same_sign: "Amount",
  }

  rows = columns.read_csv("Date,Payee,Amount,Status\n2026-03-09,Diner,20.00,Pending\n", layout)
  expect rows[0].is_provisional and rows[0].get("Amount") == "20.00"
}
```
For dates in another format, set the layout's `read_date` to a function of your own.

`same_sign` is optional, and keeps a refund from replacing a pending charge. It says whether a row's cell in that column is blank, negative (holding `-`, `−` or `(` anywhere) or anything else, and that counts as one of the row's lasting fields, unless its lasting columns are all blank.

## Limits
Without identifiers, every match is an inference. Apart from those about time and memory, each case below can make a total wrong, and most give no warning. You avoid many of them with one habit: **start each download on or before the date of the last one's oldest pending row, end it on the day that you download it, and give the files in that order.**

### Holds and their charges
| What can happen | What you can do |
|-|-|
| If a hold's real charge is in no export, another charge that matches may be taken for it, and the history is one row short. Even a canceled hold and a later purchase that matches it look like one purchase. | For each of `unconfirmed_pairs`, add a single download that fully covers the hold's date and reaches the charge's. If your bank never changes a row's date, use `Window { days_after: 0 }`. |
| A hold stays for good if no later export covers its date. If its charge posts outside the window, both are kept. | Add a download that covers the hold's date, or widen the window. |
| A hold whose date or stable fields change while it's pending counts as two rows. | Add a download that covers its first date, which withdraws the old one. |
| A hold that's known to be gone can still take the charge of another, which is then kept beside that charge. | Add a download that covers both holds' dates, which withdraws the one left over. |
| A hold that comes and goes is kept if the last download is a repeat of one from before it came. | Download the hold's date again on a later day, so that the period differs. |
| An exact match is never broken up for two loose ones. If a dinner of 30 is tipped up to 40 while another of 40 is pending, those two may be paired, and the 30 left over. | Add a download that covers the date of the 30, which withdraws it. |
| An exact match can cross cards, even if the card is a lasting field, and leave a hold beside its own charge. | Name the card as stable as well as lasting. |
| A row whose lasting fields change between exports counts as two rows. | Name only fields that your bank never rewrites. |

### Which export is later
The package can't tell when a file was really downloaded, so it trusts your order and your periods.

| What can happen | What you can do |
|-|-|
| If two exports end on the same day and the newer is taken first, a purchase that posted between them is counted twice. | Give the older one first. |
| A newer download that ends sooner isn't later, so its new hold can be merged with an older export's charge. | End each download on the day that you download it. |
| A file that's cut short, or leaves out pending rows, withdraws real holds, and with `withdraw_final`, posted rows too. | Give it only the period that it really covers, or leave it out. Look at `dropped`, and `:keep` what's real. |
| With `in_date_order`, the name decides between exports that end alike. A browser's "card (1).csv" is taken before the older "card.csv", so a real hold can be withdrawn or counted twice. | Name each export by the time of its download. |
| With `in_date_order`, a fresh download of an old period is taken for an old one. So a monthly statement's charge can be counted beside its hold in a download that ends later. | Give the files in the order of download, without the option. |
| With both `in_date_order` and `withdraw_final`, a row that posted late is withdrawn by an old download that ends later. | Use just one of the options, and the row is kept and `open`. |
| With `in_date_order`, if one export is there under two names, the one given first counts, and its name decides its place. So a folder's order can change the total. | Sort the list of files first, or delete the copy. |

### Decisions and look-alikes
| What can happen | What you can do |
|-|-|
| A decision names a place in a file, so it falls on another row if that file changes. | Keep passing the file under the same name, with its rows in the same order. |
| Counts alone decide which look-alike is missing, so a report may name its twin. If a bank both rewrites and reorders look-alikes, they're merged crosswise, and a decision may fall on the wrong one. | Name any field that tells them apart, and never changes, as stable. |
| If you drop one of two identical holds and a later export lists just one, the other may be withdrawn, and neither is kept. | Remove your decision once the withdrawal shows in `dropped`. |
| A hold that you keep is counted beside its charge if the two aren't paired, as when it posts outside the window. | Remove your decision once the charge posts, or widen the window. |

### Reading CSV
| What can happen | What you can do |
|-|-|
| The marker has to match in case too, so a status of "PENDING" is read as final if the marker is "Pending". The hold is then counted beside its charge, and nothing says that the marker matched no row. | Spell the marker as the file does, and check that a row you know to be pending `is_provisional`. |
| `same_sign` doesn't read marks such as CR, so a refund of "30.00 CR" can replace a hold. | Rewrite those cells with a minus sign first, or use a `Record` of your own. |
| Cells are compared as text, so 3.5 and 3.50 are different rows. | Write amounts the same way in every file, or use a `Record` of your own. |

### Time and memory
A million rows take about a second to settle, and 100,000 small exports take under half a second. The times here leave out reading the files.

| What can happen | What you can do |
|-|-|
| Amounts that change when they post are slower to pair. Ten years of daily downloads with tips (1.4 million rows) take about 3 s with the default window, and 5 s with one of 30 days. With that window, twice the years can take four times as long. | Use the narrowest window that your bank needs, or settle a few years at a time. |
| A very wide window costs much more memory. Ten years of one fare that's paid five times a day take about 50 MB with a window of 7 days, 330 MB with 365, and 1.6 GB with 65,535. | Keep the window to the longest time that a row stays pending. |
