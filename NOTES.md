# Notes

## Open questions about the spec
- **Is the sign that `same_sign` reads a lasting field?** It's taken to be one, so two rows whose cells are of different kinds aren't copies of one row. That only shows if the column is neither stable nor lasting, as when an amount that isn't stable is blank in one export and not in the next. Otherwise a memo could decide whether a hold was merged with a charge or a refund, and so what it's paired with, against rule 18.

## Rules that must always hold
1. Adding the same export twice changes nothing, in `join` or in `settle`, with `in_date_order` or without it.
2. No row is lost. Each row of each export is a source of exactly one row of the history.
3. Two rows of one export are never merged, even if they're identical.
4. The overlap isn't counted twice. A final row appears as often as it does in the export that has it most often. Rows are counted as *look-alikes* if they have the same date, stable fields and lasting fields, and are both final or both provisional.
5. A row that's missing from an export that fully covers its date is reported, unless it was provisional and has been replaced. An export is never said to lack a row on a day that it covers only partly.
6. A provisional row is replaced only by a matching final row that's close enough in time, and a final row replaces at most one.
7. Every day from the first export's start to the last one's end is either fully covered or reported as a gap, and never both.
8. A program that imports the package has nothing to prove about its rows. So write `claim if`, and never `proved require`, in code that `join` or `settle` reaches.
9. An entry is in `unconfirmed_pairs` exactly when it replaced a provisional row, and no export that lists its final row fully covers the provisional row's date. That goes for exact and loose pairs alike.
10. A final row never replaces a provisional row that's listed by an export later than the first one taken that lists the final row. An export is later than another if it's taken after it and its last day isn't earlier, whether or not either ends partway. The other exports that list the final row play no part in this.
11. `settle` returns exactly the history that `join` does with the same `in_date_order`, and each of its entries is either kept or dropped, never both.
12. An entry is dropped only by a decision, or because an export later than all that list it fully covers its date and lacks it. An export lists an entry if it's among its sources. An entry in `unconfirmed_pairs` is only dropped by a decision.
13. No final row is dropped unless a decision names a final source of it, or `withdraw_final` is set.
14. With `in_date_order`, no export is taken before one that ends on an earlier day.
15. A saved decision names the same row with `in_date_order` as without it.
16. Without `in_date_order`, exports are taken in the order given, and the option's rules affect no answer.
17. Two provisional rows, or two final rows, whose lasting fields differ are never sources of one entry. Having no lasting fields is a value of its own.
18. Fields that are neither stable nor lasting never change how many entries there are. Rule 1 comes first, so they do count in whether an export is a repeat.

## Other rules that a user would notice
- Two exports are the same if they have the same period and the same rows in the same order, whatever their names. The first one given is the one that counts, by its name and its position, or with `in_date_order` by its name alone. So two different slices from the middle of one day count as one export if they list the very same rows, and nothing is put in `possible_repeats`.
- With `in_date_order`, exports are taken by last day, then with one that ends partway first, and then by the code points of their names. A call fails just as it would without the option, with the same error.
- If one export stops partway through a day, another starts partway through it, and both list the same row, the history has it once, and lists it in `possible_repeats`.
- A disputed row stays in the history, even if it's a provisional row that vanished without a final form, such as a canceled hold. `settle` leaves it there too, and only says whether it's kept.
- A decision applies to the entry that has its row as a source, and overrules withdrawal. It lapses if that row is provisional and has been replaced. Of the others on one entry, the last wins.
- A disagreement is open unless its entry is dropped or has a winning decision, or it's `:missing` and an export that lists the entry is later than the one that lacks it.
- A decision may name a repeat only while that repeat is among the exports given. A negative row index is an `UnknownRow`.
- A provisional row is never replaced by a final row of its own export. An export that lists both says that two things happened.
- An exact match isn't broken up to make two loose ones. If a dinner of 30 is tipped up to 40 while another of 40 is pending, those two may be paired, which can leave the 30 as an extra, provisional entry. It's reported if a later export fully covers its date.
- Counts alone decide which look-alike is missing. If one export has just the tea, a second just the bun and a third both, the first two rows are merged, and the first export is said to lack the tea. Rows from `columns` are only equal in every field if their spaces and their order of columns are the same too, so reformatting a file can change which one is reported.
- If a row's other fields differ between exports, it's shown as it is in the export that has the most of its look-alikes. Among equals, that's the one taken last.
- Exports are lined up one at a time, from the one with the fewest look-alikes, and among equals in the order taken. Rows that are equal in every field are merged first where they can be, with the export lined up just before, or else with an earlier one. The rest go by the order in the files themselves: the first row left in this export goes with the first row left in the one lined up just before it, and so on. Any over are new entries. Identical rows go first with first too.
- Within a day, entries are in the order of the exports that they're shown from, and then in that export's own order.
- Once a provisional row is replaced, its entry has the final row's date, and can only be missing from an export that fully covers that date.
- A provisional row that's a possible repeat stays one after it's replaced, even if an export fully covers its final date.
- A provisional row whose date or stable fields change while it's still provisional counts as two rows.
- A day whose beginning is in one export and whose end is in another is still a partly covered gap, since the two may not meet.
- Rows outside an export's period don't add to what it covers.
- `columns` pairs a row by its lasting columns only if at least one of them isn't blank. So an empty list of them is the same as none.
- `columns` refuses a file that lacks the `same_sign` column, even if the layout has no lasting columns.
- `columns` ignores spaces around column names and around the cells that the layout names, but not case. A file that differs from another in spaces is still a different export. It refuses a whole file for one bad date, one row with too many or too few cells, one named column that isn't there, or two columns with the same name.
