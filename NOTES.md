# Notes

There are no open questions about the spec. The rules that SPEC.md and README.md give aren't
repeated here, unless they must always hold.

## Rules that must always hold

Pieces:

1. A step is never paid for more ordinary pieces than reached it.
2. A garment that's rejected later never costs me pay for an earlier step.
3. A dispute holds back only my contested pieces, and all of them if no ticket in it is upheld. The
   rest of my pay goes through.
4. If we shared a bundle and our tickets fit it, each of us is paid in full.
5. A repair is paid only as far as it was authorized, and takes nothing from whoever sewed the step.
6. Upholding a ticket never lowers the number of pieces that I'm paid, unless my upheld tickets and
   another operator's don't fit together. Even then I'm paid no fewer than if none were upheld.

Tickets:

7. No ticket is lost or paid twice, however many zeros begin its number. Each piece on it is either
   paid or shown as held, unless the ticket is shown as cancelled.
8. No row is lost inside another row's cell, unless that cell has fewer commas than separate the
   header's columns. Such a cell looks like a note of several lines, and doesn't stop the run.
9. A suggested correction changes nobody's pay until a clerk makes it.

Money:

10. Every taka paid on my ticket is added exactly to its next `paid_tk`, and never to one that
    someone else would be charged. No correction to the ticket's other cells changes what's recorded
    there, until it's settled or cancelled through the payroll.
11. On an unmarked or upheld row, `paid_tk` and `paid_to` change nobody's pay, and on any row they
    change nobody's paid or held pieces. `paid_to` can stop the run, though, to keep rule 10.
12. Before rounding, my pay less what I still owe is exactly my earnings plus my balance, and no
    correction is settled twice.
13. A deduction never takes more than a quarter of what I earned on this payday.

## Other rules

### Reading the files

- A row that can't be read, or a record that contradicts another, stops the run. Every bad row of
  the first such file is listed, as far as any misplaced quote or carriage return. debts.csv is
  checked last.
- A row needs as many cells as its header, unless they're all blank.
- Two headings for one column stop the run, even if they differ in case or invisible characters.
- A debts.csv that's there needs its header, so an empty one stops the run. If there's none, the
  folder is searched for that name in other capitals before any row is checked, so a folder that
  can't be listed then stops the run.
- A count has at most nine digits. Only `final` and `paid` may be 0.

### Spelling

- Invisible characters, such as joiners, are dropped from headings and cells. The exception is a
  direction mark in a cell, which makes a bad row unless its column is ignored.
- A name is printed in one spelling. A run of spaces is one space. The two ways to type আ are one
  letter, and so are those for ৎ. A ঁ goes after its vowel, even if it was typed before the vowel
  sign or between the two parts of আ, ো or ৌ.

### Bundles and repairs

- A bundle's size is its number of pieces. Rates go by style and step, and not by garment size.
- A final count that disagrees with the rejects, either way, is only listed, since nobody can tell
  which steps any missing pieces reached.
- A reject after `cutting` is refused if its bundle has a step of that name, since it's ambiguous.
- A finished bundle can be removed from the files, with its rejects and repairs. An unmarked, fully
  paid ticket for a bundle that isn't there is ignored, even if it was corrected to that number, and
  a late ticket is held. The old tickets have to be removed too before the number is used again, or
  they count against the new bundle.
- A repair ticket without its authorization's number is an ordinary claim until the clerk adds it.
- A repair for more pieces than reached its step is paid as authorized, and listed for checking.

### Ticket numbers and repeats

- Ticket numbers needn't be unique, but one number with different details is listed for checking.
  That line spells it as the first row that it lists. Elsewhere each row's number is printed with
  its own leading zeros.
- Of the rows for one ticket, the first that shows the largest `paid` is counted, and keeps its own
  `paid_tk` and `paid_to`. A repeat's `paid` doesn't count against its step.

### Disputes

- Where one operator has several tickets in a dispute, the later rows are held first. That's the
  order among her upheld tickets, and among her others.
- An upheld ticket that doesn't fit is still listed as upheld. One for 25 of 20 pieces is paid 20.

### Unclaimed work

- Work was evidently done if the final count, rejects at or after the step, or the pieces paid for
  sewing a later step show it. Upheld pieces count once they're paid, so a mark can add to the list.
- A repair is never evidence, and one with no ticket isn't listed.

### Suggestions

- A mistyped number has one character wrong, extra or missing, or two neighbors swapped.
- Only a ticket in a dispute gets a suggested bundle, step or repair. It gets a bundle or step if it
  would fit an unclaimed step, and cover all that was evidently done there or the whole of what's
  unclaimed. It gets a repair if its operator has an authorization with room for it.
- A fully paid ticket gets no suggestion where the records allow no pieces, since moving it would
  free none.
- A dispute shows only the best suggestions among its tickets that aren't upheld. Evident work,
  repairs and repeats come first, and then tickets without which the step is still fully claimed. A
  step with no evidence needs such a ticket.
- A larger count is suggested if a slip in it would explain unclaimed work at the ticket's own
  step, and no disputed ticket is suggested for that work.
- A suggestion names every row that its ticket was entered in, and all of them have to be corrected.
  If the corrected ticket is already in the file, even as a cancelled one, the suggestion says that
  it would be a repeat, and not that it would fill the step.

### Corrections and accounts

- Pieces that an earlier payday overpaid are listed, and deducted only once the clerk marks their
  ticket. That includes a step that was taken off its bundle, and a repair that was withdrawn or
  given to someone else. The new operator is paid in full.
- Paying pieces on a ticket that has changed hands, and isn't being settled, stops the run even at a
  rate of 0, or if `paid` or `paid_tk` is blank.
- An account has a line for each ticket that changes its balance, and for the operator's own
  cancelled tickets on every payday that they're in the file. Anyone with such a line or a debt
  above 0 has an account, an earnings row, a payroll row and a slip.

### The files that are printed

- `--csv tickets` keeps headings and blank rows as they were typed, even when it adds columns. It
  does the same for each cell whose value doesn't change, even on a settled row, apart from a
  cancelled row's payment.
- A settled row that has no paid pieces is carried with `paid_tk` and `paid_to` blank.
- The payroll file is for a program, so it has no byte-order mark.
