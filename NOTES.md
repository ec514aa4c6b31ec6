# Notes
README.md explains the terms that are used here, such as *look-alikes* and a *later* export.

## Rules that must always hold
1. Adding the same export twice changes nothing, in `join` or in `settle`, with `in_date_order` or without it.
2. No row is lost. Each row of each export is a source of exactly one entry.
3. Two rows of one export are never merged, even if they're identical.
4. Only look-alikes are copies of one row, and the overlap isn't counted twice. A final row appears as often as it does in the export that has the most of its look-alikes. Two provisional rows, or two final rows, whose lasting fields differ are never sources of one entry, and having no lasting fields is a value of its own.
5. A row that's missing from an export that fully covers its date is reported, unless it was provisional and has been replaced. An export is never said to lack a row on a day that it covers only partly.
6. A provisional row is replaced only by a matching final row that's close enough in time, and a final row replaces at most one.
7. Every day from the first export's start to the last one's end is either fully covered or reported as a gap, and never both.
8. A program that imports the package has nothing to prove about its rows. So write `claim if`, and never `proved require`, in code that `join` or `settle` reaches.
9. An entry is in `unconfirmed_pairs` exactly when it replaced a provisional row, by an exact match or a loose one, and no export that lists its final row fully covers the provisional row's date.
10. A final row never replaces a provisional row that's listed by an export later than the first one taken that lists the final row.
11. `settle` returns exactly the history that `join` does with the same `in_date_order`, and each of its entries is either kept or dropped, never both.
12. An entry is dropped only by a decision, or because an export later than all that list it fully covers its date and lacks it. An entry in `unconfirmed_pairs` is only dropped by a decision. No final row is dropped unless a decision names a final source of it, or `withdraw_final` is set.
13. Exports are taken in the order given, unless `in_date_order` is set. Then none is taken before one that ends on an earlier day.
14. A saved decision names the same row with `in_date_order` as without it.
15. Fields that are neither stable nor lasting never change how many entries there are. Rule 1 comes first, so they do count in whether an export is a repeat.

## Other rules that a user would notice
- An export is only a repeat if its rows are in the same order too.
- Two different slices from the middle of one day count as one export if they list the very same rows, and nothing is put in `possible_repeats`.
- If a row's other fields differ between exports, it's shown as it is in the export that has the most of its look-alikes. If several have as many, that's the one taken last.
- Exports with equally many look-alikes are lined up in the order taken. A row looks for its equal in the export lined up just before, and then in the earlier ones. Identical rows go first with first.
- Within a day, entries are in the order of the exports that they're shown from, and then in that export's own order.
- Once a provisional row is replaced, its entry has the final row's date, and can only be missing from an export that fully covers that date.
- A provisional row that's a possible repeat stays one after it's replaced, even if an export fully covers its final date.
- A day whose beginning is in one export and whose end is in another is a partly covered gap, since the two may not meet.
- Rows outside an export's period don't add to what it covers.
- `columns` pairs a row by its lasting columns only if at least one of them isn't blank. So an empty list of them is the same as none.
- `columns` ignores spaces around column names and around the cells that the layout names, but not case.
- Rows from `columns` are only equal in every field if their spaces and their order of columns are the same too. So a reformatted file isn't a repeat, and reformatting can change which look-alike is reported as missing.
- `columns` refuses a whole file for one bad date, one row with too many or too few cells, two columns with the same name, or one named column that isn't there. That includes the `same_sign` column, even if the layout has no lasting columns.
