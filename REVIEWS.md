# Reviews
Bugs 1 to 5 have since been mended. The owner chose to leave the gaps as they behave.

## 2027-01-08, at 72f1273
Everything here was seen by calling the package from a separate program. Days are in March 2026, with whole days and the default window unless said. "The hold" is a pending hotel row of 100.00 on the 8th.

### Bugs
**1. A change to a memo counts a purchase twice, and `settle` leaves nothing open.** Read these with `columns`, with Payee and Amount stable, Payee and Card lasting, and the Status "Pending" provisional. Memo is neither stable nor lasting.

| Export | Date | Payee | Amount | Status | Card | Memo |
|-|-|-|-|-|-|-|
| a (1 to 8) | 2026-03-08 | Diner | 20.00 | Pending | 1111 | |
| a | 2026-03-08 | Diner | 20.00 | Pending | 2222 | |
| b (1 to 10) | 2026-03-08 | Diner | 20.00 | Pending | 2222 | lunch |
| b | 2026-03-09 | Diner | 24.00 | Posted | 1111 | |
| c (9 to 20) | 2026-03-09 | Diner | 24.00 | Posted | 1111 | |
| c | 2026-03-11 | Diner | 25.00 | Posted | 2222 | |

- *The right answer* is two entries, 24.00 and 25.00, which come to 49.00. That's what the program gives if b's memo is blank, and NOTES.md says that "fields that are neither stable nor lasting never change how many entries there are".
- *The program* gives three entries and keeps them all, which come to 69.00. The extra one is card 1111's pending 20.00, with the sources a[0] and b[0], though b[0] is card 2222's. There's no disagreement, gap or possible repeat. `unconfirmed_pairs` has only the 25.00, as it does with the blank memo.
- With just a and b, there are three entries where there should be two. Card 2222's hold is reported missing from b, which lists it, and is withdrawn. Card 1111's is kept beside its posted 24.00.

**2. Rows whose amounts change when they post take minutes, where seconds would do.** Take ten years of daily downloads, each of the last 5 days, with payee and amount stable and the payee lasting. There's one payee, and each purchase is a random whole number of dollars below 20. It's pending for 1 to 4 days, at random, and then posts under the new date. One in five gets a tip of 1 to 3 dollars. These are `settle`'s times:

| Purchases a day, on average | Rows | `days_after` | With tips | With no tips |
|-|-|-|-|-|
| 50 | 1.4 million | 7 | 25 s | not timed |
| 50 | 1.4 million | 30 | 86 s | 4 s |
| 100 | 2.7 million | 7 | 58 s | not timed |
| 100 | 2.7 million | 30 | 141 s | 7 s |

- *The right answer* takes a few seconds. README.md said that a million rows take about a second, and three times as long with lasting fields.
- *The program* keeps the right number of rows, but each doubling of the years more than triples the time: the second line takes 7.5 s, 26 s and 86 s for 2.5, 5 and 10 years. With tips and no lasting fields, it takes 38 s.

### For the owner to decide
README.md or NOTES.md gives the rule behind each of these, so they aren't counted as bugs. In each, the total is wrong. Unless said, `open`, `possible_repeats` and `unconfirmed_pairs` are all empty.

1. **With `in_date_order`, a folder's order can still change the total.** a, b and c all cover 1 to 10, and only b has the hold. Given as a, b, c, the hold is kept, and as c, b, a, it's withdrawn. The ticket says that whatever went by the order given goes by date order. This is the open question in NOTES.md.
2. **With `in_date_order`, a browser's second download of the day is taken for the older one,** since "card (1).csv" sorts before "card.csv". If both end partway through the 10th and only the newer has the hold, that real hold is withdrawn. If both end partway through the 8th, and the hold posts between them, it's counted twice.
3. **With `in_date_order`, a monthly statement can count a purchase twice.** A download (15 March to 2 April) has 100.00 pending on the 30th, and March's statement, fetched later, has it posted on that date. Both are kept, with one disagreement open. In the order of download, they're one entry.
4. **A hold that comes and goes is kept if the last download matches the first.** a, b and c, in the order of download, cover 1 to 10 and end partway, and only b has the hold. c is left out as a repeat of a, so nothing withdraws it.
5. **A hold stays for good if no later export covers its date.** a (1 to 10) has the hold, and b (11 to 20) has it posted on the 16th, outside the window. Both are kept, and there's no gap.
6. **A hold that's known to be gone can take another's final row.** a (1 to 7) has 100.00 pending at the hotel on the 7th. b (8 to 9) has the hold, c (8 to 10) has no rows, and d (8 to 15) has 100.00 posted on the 12th. That's paired with the hold, so a's row is kept too.
7. **A newer download that ends sooner can lose its hold.** a (1 to 20) has the hotel's 100.00 posted on the 9th, and b (1 to 10), given after it, has a new hold. They become one entry.
8. **Dropping one of two identical holds can drop both.** a (1 to 10) has the hold twice, b (1 to 20) has it once, and the decision is to drop a[0]. Nothing is kept.
9. **A hold that you keep is counted beside its charge** if that posts outside the window, as on the 16th.
10. **A refund written "30.00 CR" replaces the hold,** even with `same_sign`.
11. **A file that's cut short withdraws real rows.** One with only its header withdraws every earlier hold in its period, and with `withdraw_final`, every posted row too.

### What else was tried
- 30,000 simulated accounts with tips, canceled holds, running balances, several downloads a day, first days cut short and various windows, with files and rows shuffled. With `in_date_order`, names in the order of download and downloads that overlap, the kept rows of every finished day were the bank's own.
- CSV with a byte order mark, CR LF, line breaks and stray quotes in cells, an unclosed quote, a second header, unnamed columns and no text at all. Each was read rightly or refused. A last cell cut to "Pend", or "Pending" with a no-break space after it, is read as final.
- The years 1 and 9999, and a window of 65,535 days each way. Nothing panicked.
- A million rows of other shapes, which mostly took 1 to 3 s. Ten years of daily downloads that each go back to the first day (6.5 million rows) took 25 s.

## 2027-01-08, at 718af30
A second review of the same code, again from a separate program. The numbers go on from the first one's. Rows are read with `columns`, with Payee and Amount stable and the Status "Pending" provisional. Days and windows are as above.

### Bugs
**3. A purchase is counted twice with no warning, though no row's fields change between exports.** This is like bug 1, but needs no memo. Payee and Card are lasting, and every payee is Diner. Two cards pay on the 8th before the first download, and a third pays after it.

| Export | Date | Amount | Status | Card |
|-|-|-|-|-|
| a (1 to 8, ending partway) | 2026-03-08 | 20 | Pending | 1111 |
| a | 2026-03-08 | 20 | Pending | 2222 |
| b (1 to 10) | 2026-03-08 | 20 | Pending | 3333 |
| b | 2026-03-09 | 24 | Posted | 1111 |
| b | 2026-03-09 | 25 | Posted | 2222 |
| c (9 to 20) | 2026-03-09 | 24 | Posted | 1111 |
| c | 2026-03-09 | 25 | Posted | 2222 |
| c | 2026-03-11 | 26 | Posted | 3333 |

- *The right answer* is 24, 25 and 26, which come to 75. There were three purchases, and each has posted within the window on its own card. The program gives that for just b and c, or if only Payee is lasting.
- *The program* also keeps card 1111's pending 20, with the sources a[0] and b[0], so the total is 95. There's no disagreement, gap, possible repeat or unconfirmed pair. NOTES.md's rules on which version is shown and paired allow this, but the money doesn't add up.
- With just a and b, the total is right, but card 1111 is charged twice, and card 3333's hold isn't among the rows. A small simulated account with four cards kept a hold on the wrong card in about 1 run in 65, even when every download went back to the first day.

**4. Many small downloads take a minute or more, where a second or so would do.** A program polls an account and keeps every download, each of the last 5 days and ending partway, under a name of its own. The account has one posted row a day, so all but the first download of each day are repeats. Nothing is pending or lasting. These are `settle`'s times:

| Downloads | Exports | Rows | Time |
|-|-|-|-|
| daily for 10 years | 3,650 | 18,240 | 0.5 s |
| hourly for 5 years | 43,800 | 218,760 | 14 s |
| hourly for 10 years | 87,600 | 437,760 | 52 s |
| every 5 minutes for 1 year | 105,120 | 522,720 | 71 s |

- *The right answer* takes about a second, which README.md gives for a million rows. The third line is just the first with repeats, and the last takes 7 ms without its repeats.
- *The program* keeps the right number of rows, but twice as many exports take nearly four times as long.

**5. Adding a download makes two others' rows merge crosswise, so a saved decision drops a different purchase.** Every row is a posted 4 at Diner on the 5th, and Memo isn't stable. a (1 to 10) has the memos "bun" and "tea", and b (1 to 20) has "Bun." and "Tea.", in that order. m (1 to 5, ending partway) was downloaded first, and has just "tea".

- *The right answer* for m, a and b is "Bun." from a[0] and b[0], and "Tea." from m[0], a[1] and b[1]. NOTES.md says that equal rows are merged "and the rest in order", and a and b are merged that way without m.
- *The program* gives "Bun." from m[0], a[1] and b[0], and "Tea." from a[0] and b[1]. So dropping a[0] drops the bun without m, and the tea with it. Dropping a[0] and b[1] gives a total of 0 without m, and 4 with it. Nothing is open or lapsed. README.md warns that a decision may fall on a twin, but here the files' own order tells the two apart.

### For the owner to decide
As above, README.md or NOTES.md gives the rule behind each. In each, the total is wrong, and `open`, `possible_repeats` and `unconfirmed_pairs` are all empty.

12. **With `in_date_order` and `withdraw_final`, a real posted row is dropped.** "old" (1 to 20) has no rows. "fresh" (1 to 10), downloaded later, has a 40 that was posted late with the date of the 9th. It's withdrawn by "old". With just one of the options, it's kept, and open.
13. **An exact match is made even if the lasting fields differ.** With Card lasting, a (1 to 8) has 20 pending on card 1111 on the 7th, and 24 on card 2222 on the 8th. b (8 to 20) has them posted with tips, as 24 on the 9th and 28 on the 10th. The two 24s are paired across the cards, so the total is 72 and not 52.
14. **A hold whose date moves while it's pending is counted twice.** a (1 to 8) has the hold, b (9 to 10) has it pending on the 9th, and c (9 to 20) has it posted on the 11th. The total is 200, and there's no gap.
15. **A status in another case is read as final.** a (1 to 10) has the hold as "PENDING", and b (9 to 20) has it posted on the 11th. Both are kept. Nothing says that the marker matched no row.

### What else was tried
- 80,000 simulated accounts, with `withdraw_final` and without it, whose banks backdate posted rows, list both forms for a while or neither, post rows that were never pending, or change a hold's date or amount. Where each download covered the dates of the last one's holds, the kept rows of every finished day were the bank's own. Where it didn't, holds could stay, as in gap 5.
- CSV with lone CRs, a `sep=` line, a row of only commas, an extra comma, a space before a quote and timestamps. Each was refused with a message. Blank lines are skipped.
- README.md's four examples pass in a program that imports the package.
- Two files of 200,000 purchases with tips took under 4 s, for 1, 100 or 200,000 payees. Giving overlapping downloads newest first or shuffled took no longer than in order. A very wide window is slow for one fare that's paid 5 times a day for ten years (102,000 rows): 0.9 s for 7 days, 9 s for 365, and 38 s and 2.4 GB for 65,535.
