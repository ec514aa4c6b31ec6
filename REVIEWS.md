# Reviews

## 2027-01-08, at 72f1273
Everything here was seen by calling the package from a separate program. Days are in March 2026, with whole days and the default window unless said. "The hold" is a pending hotel row of 100.00 on the 8th.

### Bugs
**1. A change to a memo counts a purchase twice, and `settle` leaves nothing open.** Read these with `columns`, with Payee and Amount stable, Payee and Card lasting, and the Status "Pending" provisional. Memo is neither stable nor lasting.

| Export | Date | Payee | Amount | Status | Card | Memo |
|-|-|-|-|-|-|-|
| a (1 to 8) | 2026-03-08 | Diner | 20.00 | Pending | 1111 | |
| a | 2026-03-08 | Diner | 20.00 | Pending | 2222 | |
| b (1 to 10) | 2026-03-08 | Diner | 20.00 | Pending | 2222 | lunch |
| b | 2026-03-09 | Diner | 24.00 | Posted | 1111 | |
| c (9 to 20) | 2026-03-09 | Diner | 24.00 | Posted | 1111 | |
| c | 2026-03-11 | Diner | 25.00 | Posted | 2222 | |

- *The right answer* is two entries, 24.00 and 25.00, which come to 49.00. That's what the program gives if b's memo is blank, and NOTES.md says that "fields that are neither stable nor lasting never change how many entries there are".
- *The program* gives three entries and keeps them all, which come to 69.00. The extra one is card 1111's pending 20.00, with the sources a[0] and b[0], though b[0] is card 2222's. There's no disagreement, gap or possible repeat. `unconfirmed_pairs` has only the 25.00, as it does with the blank memo.
- With just a and b, there are three entries where there should be two. Card 2222's hold is reported missing from b, which lists it, and is withdrawn. Card 1111's is kept beside its posted 24.00.

**2. Rows whose amounts change when they post take minutes, where seconds would do.** Take ten years of daily downloads, each of the last 5 days, with payee and amount stable and the payee lasting. There's one payee, and each purchase is a random whole number of dollars below 20. It's pending for 1 to 4 days, at random, and then posts under the new date. One in five gets a tip of 1 to 3 dollars. These are `settle`'s times:

| Purchases a day, on average | Rows | `days_after` | With tips | With no tips |
|-|-|-|-|-|
| 50 | 1.4 million | 7 | 25 s | not timed |
| 50 | 1.4 million | 30 | 86 s | 4 s |
| 100 | 2.7 million | 7 | 58 s | not timed |
| 100 | 2.7 million | 30 | 141 s | 7 s |

- *The right answer* takes a few seconds. README.md said that a million rows take about a second, and three times as long with lasting fields.
- *The program* keeps the right number of rows, but each doubling of the years more than triples the time: the second line takes 7.5 s, 26 s and 86 s for 2.5, 5 and 10 years. With tips and no lasting fields, it takes 38 s.

### For the owner to decide
README.md or NOTES.md gives the rule behind each of these, so they aren't counted as bugs. In each, the total is wrong. Unless said, `open`, `possible_repeats` and `unconfirmed_pairs` are all empty.

1. **With `in_date_order`, a folder's order can still change the total.** a, b and c all cover 1 to 10, and only b has the hold. Given as a, b, c, the hold is kept, and as c, b, a, it's withdrawn. The ticket says that whatever went by the order given goes by date order. This is the open question in NOTES.md.
2. **With `in_date_order`, a browser's second download of the day is taken for the older one,** since "card (1).csv" sorts before "card.csv". If both end partway through the 10th and only the newer has the hold, that real hold is withdrawn. If both end partway through the 8th, and the hold posts between them, it's counted twice.
3. **With `in_date_order`, a monthly statement can count a purchase twice.** A download (15 March to 2 April) has 100.00 pending on the 30th, and March's statement, fetched later, has it posted on that date. Both are kept, with one disagreement open. In the order of download, they're one entry.
4. **A hold that comes and goes is kept if the last download matches the first.** a, b and c, in the order of download, cover 1 to 10 and end partway, and only b has the hold. c is left out as a repeat of a, so nothing withdraws it.
5. **A hold stays for good if no later export covers its date.** a (1 to 10) has the hold, and b (11 to 20) has it posted on the 16th, outside the window. Both are kept, and there's no gap.
6. **A hold that's known to be gone can take another's final row.** a (1 to 7) has 100.00 pending at the hotel on the 7th. b (8 to 9) has the hold, c (8 to 10) has no rows, and d (8 to 15) has 100.00 posted on the 12th. That's paired with the hold, so a's row is kept too.
7. **A newer download that ends sooner can lose its hold.** a (1 to 20) has the hotel's 100.00 posted on the 9th, and b (1 to 10), given after it, has a new hold. They become one entry.
8. **Dropping one of two identical holds can drop both.** a (1 to 10) has the hold twice, b (1 to 20) has it once, and the decision is to drop a[0]. Nothing is kept.
9. **A hold that you keep is counted beside its charge** if that posts outside the window, as on the 16th.
10. **A refund written "30.00 CR" replaces the hold,** even with `same_sign`.
11. **A file that's cut short withdraws real rows.** One with only its header withdraws every earlier hold in its period, and with `withdraw_final`, every posted row too.

### What else was tried
- 30,000 simulated accounts with tips, canceled holds, running balances, several downloads a day, first days cut short and various windows, with files and rows shuffled. With `in_date_order`, names in the order of download and downloads that overlap, the kept rows of every finished day were the bank's own.
- CSV with a byte order mark, CR LF, line breaks and stray quotes in cells, an unclosed quote, a second header, unnamed columns and no text at all. Each was read rightly or refused. A last cell cut to "Pend", or "Pending" with a no-break space after it, is read as final.
- The years 1 and 9999, and a window of 65,535 days each way. Nothing panicked.
- A million rows of other shapes, which mostly took 1 to 3 s. Ten years of daily downloads that each go back to the first day (6.5 million rows) took 25 s.
