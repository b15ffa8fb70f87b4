# Piece Tickets and Bundles

`piecework` reconciles sewing operators' tickets with the cutting room's bundles before payday. It
prints each operator's earnings, the disputed tickets with suggested corrections, and work that was
evidently done but never claimed. It only reads files.

## Running it

    stet build -o tmp/piecework
    tmp/piecework example                     # the report, as in test/example.out
    tmp/piecework example --operator Rahima   # one operator's pay slip
    tmp/piecework example --csv pay           # a row for each operator, for the payroll

To resolve a dispute, check the paper tickets, edit the files and run it again.

Once the operators are paid, start the next payday in a **new** folder, and add to its files. The
`paid` column then stops a piece from being paid twice, and held pieces come up again. The new file
also has `paid_tk` and `paid_to`. A blank `paid_tk` starts from the old `paid` at today's rate, or
stays blank if there's no rate, and this payday's money is added to it unrounded.

    cp -r example tmp/next
    tmp/piecework example --csv tickets > tmp/next/tickets.csv
    tmp/piecework example --csv debts > tmp/next/debts.csv

Always carry **both** files, from the folder that was paid. An old debts.csv would be deducted
again, and so would an old tickets.csv's corrections. Without the new debts.csv, what's still owed
is forgotten.

The exit code is 0 if the output was printed, even with disputes, 2 for a mistake in the command or
the files, 3 if the output couldn't be written, and 141 if a pipe's reader stopped early. A million
tickets usually take up to about 6 seconds and 1.4 GB. They can take 10 seconds and 1.9 GB in
Bengali, 2.1 GB if they all change hands at once, and half a minute if nearly all are disputed.

## Upholding a disputed ticket

If the supervisor knows whose ticket is right, write `uphold` on its row in a column named `settle`,
which you add yourself. It's then paid all its unpaid pieces, and other operators are paid and held
as before. With 12 and 10 claimed of 20, upholding the first pays 12 and 8. Its operator's other
tickets there share what's left of what she'd have been paid anyway. The dispute suggests no
correction to it, and has a line under its table:

    Ticket 1 (row 2) is upheld.

A ruling can't pay more pieces than reached the step or were authorized, counting what earlier
paydays paid. So check the table's Held column:

- Upheld pieces that don't fit stay held. If the other ticket was already paid for them, correct or
  cancel it as below.
- If two operators' upheld tickets don't fit together, each gets what's hers even if the other is
  right. Upholding both the 12 and the 10 pays 10 and 8 again, until you remove a mark.

The mark does nothing on a ticket that has no rate or isn't in a dispute, and on a repeat it stops
the run. It charges and credits nobody, needs no `paid_tk`, and stays in the next payday's file.

## Correcting a paid ticket

Correct its other cells, and leave `paid_tk` and `paid_to` as they are. If a ruling leaves it fewer
pieces than were paid, lower `paid` too. RECORDS TO CHECK then ends with lines like these:

    Ticket 1 (A, row 2): Tk 20.00 was paid, but its paid pieces are now worth Tk 40.00.
    Ticket 1 (A, row 2): it was paid to B.
    Ticket 7 (A, row 5): this repeat shows a payment, so it may have been paid twice.

To settle it through the payroll, mark the row in the `settle` column. The row's payee is `paid_to`,
or its operator if that's blank.

- `yes` charges the payee `paid_tk`, and credits the operator with `paid` times today's rate. The
  first two lines above then go. In the next file the mark is gone, and `paid_tk` and `paid_to`
  start afresh, as blank cells would.
- `yes` waits, as if unmarked, while the ticket has no rate, or its step or repair shows more pieces
  paid than the records allow. RECORDS TO CHECK says that it can't be settled yet, and the mark
  stays.
- `cancel` charges the payee `paid_tk`, and credits nothing. Everything else is worked out without
  the ticket, but its repeats are still repeats. In the next file it keeps its mark, and `paid`,
  `paid_tk` and `paid_to` are blank.

Any mark but these and `uphold` stops the run. So does a mark on a repeat, or a `yes` or `cancel` on
a row that has `paid` above 0 and a blank `paid_tk`.

A ticket that has changed hands has to be marked `yes` before it's paid any more pieces, and can be
upheld on a later payday. Until then, a run that would pay pieces on it stops. It lists every such
row, once the files have no other mistake:

    piecework: tickets.csv, row 2: it was paid to C, so settle has to be yes first

There are limits:

- The payee is charged all of `paid_tk`, even if it already mixes two people's money, as it may in
  an older file.
- A deleted row leaves no trace, so cancel it instead. Nor does a row that's corrected while
  `paid_tk` and `paid_to` are blank.
- Changing a rate lists the tickets that were paid at the old one.
- A ticket with no rate gets neither of the first two lines.
- A repeat is left out of the next payday's file with its cells, so enter any money that was paid
  twice in debts.csv on this payday.

## Accounts

An operator's balance is their credits, less their charges and what debts.csv says that they owe. A
positive balance is added to their pay in full. A negative one is deducted up to a quarter of what
they earned on this payday's pieces, rounded down to a poisha, and the rest is still owed. The
report shows it under ACCOUNTS, and the slip just before the sum:

    B: earned Tk 40.00, owed Tk 0.00, adjusted by Tk -10.00, still owes Tk 14.00.
      Ticket 2 (row 3): Tk -20.00
      Ticket 4 (row 5): Tk -4.00, cancelled

## The files

The folder has five CSV files in UTF-8, as in example/. Each needs its header with all the columns
below, even if it has no rows. Other columns are ignored, and so are invisible characters in a
heading, direction marks included. Cells in *italics* may be blank.

| File | Columns | Meaning |
|-|-|-|
| rates.csv | style, step, rate | Taka for one piece, with up to 4 decimal places. |
| bundles.csv | bundle, style, pieces, steps, *final* | The pieces cut, the required steps in sewing order with spaces between them, and the count of good garments once the bundle is finished. |
| rejects.csv | bundle, after, pieces | `after` is the last step that the pieces went through, or `cutting` if they were never sewn. |
| repairs.csv | repair, operator, bundle, step, pieces, *rate* | An authorization. A blank rate is the step's own, and 0 is an unpaid repair. |
| tickets.csv | ticket, operator, bundle, step, pieces, *repair*, *paid* | `repair` is the authorization's number. `paid` is the pieces that earlier paydays paid. |

tickets.csv may also have *paid_tk*, the exact taka that earlier paydays paid on the row,
*paid_to*, the operator who was first paid, and *settle*. A missing one counts as blank.

The folder may also have debts.csv, with the columns operator and owed, which is in taka with up to
4 decimal places. An operator's rows add up.

A slip in one of those names stops the run, so that it isn't taken as absent:

- A heading in tickets.csv that isn't one of its columns, but would be `settle`, `paid_tk` or
  `paid_to` except for one character that's wrong, extra or missing, or two neighbors swapped. That
  holds even if the column is there too.
- A file such as `Debts.csv`, whose name differs only in its capitals, if there's no debts.csv.

Worse misspellings, such as `setel` or `debt.csv`, are still ignored.

Two stray quotes, such as ditto marks, make one cell of the rows between them. So the run stops at
any cell that has a line break and at least as many commas as separate the header's columns, even a
heading or an ignored cell. An honest note can be refused for that, so take out its line breaks or
some commas. Other notes of several lines are accepted.

A cell with fewer commas doesn't stop the run. So two stray quotes can still hide a row that was
itself typed with too few cells. They can also hide all of a file's rows, if one opens a heading and
the other closes in an earlier column of the last row.

Every refusal applies to older files too, so one that used to be accepted may need mending.

Digits may be Bengali or Western, and case doesn't matter. Nor do the zeros that begin a ticket's
number, so ticket 007 is ticket 7. In every other name they matter: bundle 007 isn't bundle 7.
চাঁদনী is one name, whether its ঁ is typed before the vowel sign or after it.

## How pay is decided

- The pieces that reached a step are those cut, less those rejected before it.
- If a step's tickets fit within that, they're all paid, however many operators shared it.
- If they don't, each operator is paid what's theirs even if the others are right. With 12 and 10
  claimed of 20, they get 10 and 8, and the last 2 wait for the clerk.
- A repair ticket is paid on top of the step, within its authorization.
- A ticket for a bundle, step or repair that isn't in the records is held whole.
- An operator's pay is rounded once, after any adjustment, to the nearest poisha, with half a poisha
  going up.

NOTES.md has the finer rules.

## What's proved, and what's only tested

These rules are proved for any records, ticket rows and debts, once they've been read. They take it
that no repeat has a mark. Such a file is refused, but that's only tested.

- Rows with the same number, operator, bundle, step, pieces and repair count as one ticket,
  however many zeros begin the number. It has the most pieces that any of them shows as paid, and
  the other rows are its repeats. Unless it's cancelled, each of its pieces was paid before, is paid
  now or is held. A row that differs in one of those is another ticket.
- A cancelled ticket is paid nothing, and takes no pieces from anyone. The rules below about pieces
  are for the other tickets.
- A step is never paid for more ordinary pieces than were cut, less the rejects recorded before it.
  That counts what the `paid` column shows. If that is already too many, nothing more is paid.
- A reject at a step or after it, the final count, authorizations and tickets that give a repair's
  number don't change that step's pay.
- A dispute holds back from each operator who has no upheld ticket in it just the number of pieces
  by which the step is overclaimed, or all their unpaid pieces there if that's fewer. No other step
  is affected.
- Upheld tickets are paid in full if together they fit what earlier paydays left of their step or
  repair. If they're 2 pieces too many, say, each operator has 2 of her unpaid upheld pieces held,
  or all of them if she has fewer.
- In all, an operator is paid the upheld pieces that aren't held, or what she'd have been paid there
  with nothing upheld, whichever is more.
- Upholding a ticket never lowers the pieces that an operator is paid on that payday. The one
  exception is when she already had upheld pieces, and they and another operator's don't all fit.
- Tickets that fit within the pieces that reached their step are paid in full, shared or not.
- A repair is paid only to the operator that it names, for its bundle and step, up to its pieces.
  That doesn't count what earlier paydays paid under its number to others, or for other work.
- A ticket is paid at the rate that the records give its step or repair, and never without one.
- Each operator's earnings add up their own tickets and nobody else's. Each column of the total is
  the sum of the operators'.
- An operator's balance is just their credits, less their charges and debts. An unmarked or upheld
  ticket adds nothing to it. Nor does a `yes` while its ticket has no rate, or its step or repair
  shows more pieces paid than the records allow.
- Before it's rounded to the nearest poisha, an operator's pay less what they still owe is exactly
  their earnings plus their balance. Anyone whose balance isn't 0 has a row in the payroll.
- A positive balance is paid in full. A deduction never takes more than is owed, or more than a
  quarter of this payday's earnings. A debt is left only if that quarter, rounded down to a poisha,
  was all taken.
- Whatever `paid_tk` and `paid_to` say, each operator has the same pieces paid and held at each step
  and repair, unless the run stops.
- If a payday pays an operator any pieces on a row, its next `paid_tk` would be charged to nobody
  else. That's checked on every run, and the check stops it just if pieces would be paid on a row
  that isn't being settled, and whose `paid_to` names someone other than its operator.
- An unmarked or upheld ticket's next `paid_tk` is the old one plus exactly this payday's money, and
  a name in `paid_to` stays. Once it has paid pieces, a blank `paid_tk` becomes their worth if
  there's a rate, and a blank `paid_to` becomes its operator.
- Once a `yes` is settled, the ticket's next row has no mark. Marking it `yes` again at the same
  rate would change nobody's balance.
- The unclaimed work that's found at a step is just what the final count, the rejects and the pieces
  paid at later steps show, on any payday. No step's is missed.

The proofs start after the files are read, and stop before anything is printed. They cover the runs
that give an answer, and don't show that a run never fails or crashes.

Only tested:

- Reading the files, which includes looking up each style's rates, placing each reject, and telling
  which spellings are the same name.
- That a cell which may hold another row, or a near miss for a heading or debts.csv, stops the run.
- All the printing: the report, the pay slip, the payroll and the next payday's two files. So it's
  only tested that the next `paid`, `paid_tk`, `paid_to` and debts are written in the right cells,
  and that a slip's rows add up to its sum.
- Which rows are listed as having to be settled first.
- That a cancelled row's payment is blanked, so that it isn't charged twice.
- That a `yes` that waits always keeps its mark, `paid_tk` and `paid_to` for the next payday.
- Which lines an account has, and the debt that it shows as owed.
- Which tickets are listed as upheld.
- Which suggestions are offered, that they do what they say, and that they leave pay alone.
- The worth of unclaimed work, which evidence is named for it, and that it's listed just once.
- Which of an operator's tickets is held first, which row a repeat is said to repeat, and the
  records to check, including the lines about corrected payments.

The tests compare each output with a separate slow model, on generated factories that have several
styles, repair rates, earlier payments, marks and debts, and over two paydays with corrections
between them. The lines about final counts and large repairs, and most refusals of bad files, have
fixed examples. Scripts run the built program on a million tickets, and with its output going to a
full disk.

Checked at run time: an amount that's too large to hold exactly is refused, and the program can only
read files in the folder that it's given.
