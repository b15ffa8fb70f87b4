# Notes

## Open questions about the spec

- **Should a cell with fewer commas stop the run too?** Two stray quotes can still hide a row that
  was itself typed with too few cells. They can also hide all of a file's rows, if one opens a
  heading and the other closes in an earlier column of the last row. Each looks just like a note of
  several lines, so it's accepted, and those are the exceptions to rule 15.

## Rules that must always hold

1. A step is never paid for more ordinary pieces than reached it.
2. A garment that's rejected later never costs me pay for an earlier step.
3. A dispute holds back only my contested pieces, and the rest of my pay goes through.
4. If we shared a bundle and our tickets fit it, each of us is paid in full.
5. A repair is paid only as far as it was authorized, and takes nothing from whoever sewed the step.
6. No ticket is lost or paid twice: each piece on it is either paid or shown as held, unless the
   ticket is shown as cancelled.
7. A suggested correction changes nobody's pay until a clerk makes it.
8. My ticket is paid once, however many zeros begin its number.
9. On an unmarked or upheld row, `paid_tk` and `paid_to` change nobody's pay, and on any row they
   change nobody's paid or held pieces. `paid_to` can stop the run, though, to keep rule 16.
10. Every taka paid on my ticket is added exactly to its next `paid_tk`, and no correction to its
    other cells changes what's recorded there, until it's settled or cancelled through the payroll.
11. Before rounding, my pay less what I still owe is exactly my earnings plus my balance, and no
    correction is settled twice.
12. A deduction never takes more than a quarter of what I earned on this payday.
13. Upholding a ticket never lowers the number of pieces that I'm paid, unless it contradicts
    another operator's upheld ticket, as below. Even then I'm paid no fewer than if none were upheld.
14. Where no ticket is upheld, all my contested pieces are held.
15. No row is lost inside another row's cell.
16. A payday never adds my money to a `paid_tk` that someone else would be charged.

## Other rules

The owner has settled these:

- Ticket numbers needn't be unique. One number with different details counts as separate tickets,
  and is listed for checking.
- A short final count cuts no pay, since nobody can tell which steps the missing pieces reached. A
  final count that disagrees with the rejects, either way, is only listed.
- The step at which a garment is rejected is paid, since the garment reached it.
- The contested pieces are those that an operator would lose if all the other operators' tickets
  were right. If two claim 12 and 10 of 20 pieces, they're paid 10 and 8.
- A bundle's size is its number of pieces. Rates go by style and step, and not by garment size.
- The program keeps nothing between runs. If a bundle spans paydays, its earlier tickets stay in the
  file with the pieces already paid, and count against their step.
- A repair ticket without its authorization's number is an ordinary claim until the clerk adds it.
- An undisputed ticket gets no suggested bundle, even if it was mistyped onto an open step.
- The payroll file is for a program, so it has no byte-order mark.
- A repeat that shows a payment is listed on one payday only, and its `paid` doesn't count against
  its step. The clerk enters money that was paid twice in debts.csv.
- An unmarked paid ticket that's corrected to a bundle that doesn't exist isn't listed.
- A cancelled ticket claims no pieces, and is no evidence of work. Its repeats are still repeats.
- An account has a line for each ticket that changes its balance, and for the operator's own
  cancelled tickets on every payday that they're in the file. Anyone with such a line or a debt
  above 0 has an account, an earnings row, a payroll row and a slip.
- If a suggested correction would make a ticket the same as a cancelled one, the suggestion says
  that it would be a repeat, and not that it would fill the step.
- An upheld ticket's pieces count first toward what its operator would have been paid for that step
  or repair anyway. Her other tickets there share what's left of that, in the usual order.
- A dispute suggests no correction to an upheld ticket, and shows the best suggestions among its
  other tickets.
- If upheld tickets claim more pieces than their step or repair has left, rules 1 and 5 win. Each
  operator's upheld tickets are paid what's left after earlier paydays and the other operators'
  upheld tickets, and the rest is held. A lone upheld ticket for 25 of 20 pieces is paid 20. It's
  still listed as upheld, and gets no suggestion.
- With 12 and 10 of 20 both upheld, they're paid 10 and 8 until the clerk removes a mark, whichever
  row comes first. So the second mark takes away what the first one added.
- An upheld ticket's pieces are evidence that earlier steps were done once they're paid, like any
  paid pieces. So a mark can add to WORK DONE BUT NEVER CLAIMED.

The rest are the program's own choices:

- A row that can't be read, or a record that contradicts another, stops the run. Every bad row of
  the first such file is listed, as far as any misplaced quote or carriage return. A ticket that
  merely matches no record is a dispute.
- A row needs as many cells as its header, unless they're all blank. A blank row is carried as it
  was typed, even when columns are added.
- A reject after `cutting` is refused if its bundle has a step of that name, since it's ambiguous.
- A count has at most nine digits. Only `final` and `paid` may be 0.
- Invisible characters in a cell, such as joiners, are dropped, and a run of spaces is one space.
  The two ways to type আ are one letter, and so are those for ৎ. Names are printed in that spelling.
- A ঁ before a vowel sign, or between the two parts of আ, ো or ৌ, is the same as one after it, and is
  printed there. `--csv tickets` leaves the cells that it doesn't update as they were typed.
- A direction mark in a cell isn't dropped. It makes a bad row, unless its column is ignored.
- Two headings for one column stop the run, even if they differ in case or invisible characters.
  `--csv tickets` keeps headings as they were typed.
- Rows with the same ticket number, operator, bundle, step, pieces and repair are one ticket, with
  the largest `paid` among them. The first row that shows that is counted, and keeps its own
  `paid_tk` and `paid_to`. `--csv tickets` leaves out the repeats.
- Each row's number is printed with its own leading zeros. The line about one number with different
  details spells it as the first row that it lists.
- Where one operator has several tickets in a dispute, the later rows are held first. That goes for
  her upheld tickets too, if they don't all fit.
- A repair for more pieces than reached its step is paid as authorized, and listed for checking.
- Pieces that an earlier payday overpaid are listed, and deducted only once the clerk marks their
  ticket. That includes a step that was taken off its bundle, and a repair that was withdrawn or
  given to someone else. The new operator is paid in full.
- On a settled row, a `paid_tk` or `paid_to` whose value doesn't change stays as it was typed. If
  the row has no paid pieces, both are blanked.
- A debts.csv that's there needs its header, so an empty one stops the run. It's checked last.
- If there's no debts.csv, the folder is searched for that name in other capitals before any row is
  checked. So a folder that can't be listed then stops the run.
- `paid_to` keeps the first name until the ticket is settled. Paying pieces to anyone else before
  then stops the run, even at a rate of 0, or if `paid` or `paid_tk` is blank.
- Work was evidently done if the final count, rejects at or after the step, or the pieces paid for
  sewing a later step show it. A repair is never evidence, and one with no ticket isn't listed.
- A mistyped number has one character wrong, extra or missing, or two neighbors swapped.
- A ticket in a dispute gets a suggested bundle or step if it would fit an unclaimed step, and cover
  all that was evidently done there or the whole of what's unclaimed. It gets a suggested repair if
  its operator has an authorization with room for it.
- A fully paid ticket gets no suggestion where the records allow no pieces, since moving it would
  free none.
- Only a dispute's best suggestions are shown. Evident work, repairs and repeats come first, and
  then tickets without which the step is still fully claimed. A step with no evidence needs such a
  ticket.
- A suggestion names every row that its ticket was entered in, and all of them have to be corrected.
  If the corrected ticket is already in the file, the suggestion says that it would be a repeat.
- A larger count is suggested if a slip in it would explain unclaimed work at the ticket's own
  step, and no disputed ticket is suggested for that work.
- A finished bundle can be removed from the files, with its rejects and repairs. Its fully paid
  tickets are then ignored, and any late ticket for it is held. They have to be removed too before
  its number is used again, or they count against the new bundle.
