# Piece Tickets and Bundles

`piecework` works out the pay of a garment factory's sewing operators. Cut pieces go down the line
in bundles, and an operator hands in a ticket for each step that she sews on a bundle. Before
payday, the wage clerk runs this command to compare those tickets with the cutting room's records.

It prints what each operator has earned, the tickets that are in dispute, and work that was
evidently done but never claimed. Where a mistyped number would explain a dispute, it suggests the
correction. It only reads files, and remembers nothing between runs.

## The files

A payday is a folder of five CSV files in UTF-8, as in example/. Each file needs a header with all
the columns below, even if it has no rows. Other columns are ignored. Cells in *italics* may be
blank.

| File | Columns | What a row means |
|-|-|-|
| rates.csv | style, step, rate | It gives the taka for one piece, with up to 4 decimal places. |
| bundles.csv | bundle, style, pieces, steps, *final* | It gives the pieces that were cut, the required steps in sewing order with spaces between them, and the count of good garments once the bundle is finished. |
| rejects.csv | bundle, after, pieces | These pieces were rejected. `after` is the last step that they went through, or `cutting` if they were never sewn. |
| repairs.csv | repair, operator, bundle, step, pieces, *rate* | It authorizes an operator to redo a step. A blank rate is the step's own, and 0 is an unpaid repair. |
| tickets.csv | ticket, operator, bundle, step, pieces, *repair*, *paid* | An operator claims these pieces. `repair` is the authorization's number, and `paid` is the pieces that earlier paydays paid. |

tickets.csv may have three more columns, and one that's missing counts as blank. The program fills
in *paid_tk*, the exact taka that earlier paydays paid on the row, and *paid_to*, the operator who
was first paid. You add *settle* yourself, when you need to mark a row as described below.

The folder may also have debts.csv, with the columns operator and owed. An amount is in taka with up
to 4 decimal places, and an operator's rows add up.

Digits may be Bengali or Western, and case doesn't matter. Nor do the zeros that begin a ticket's
number, so ticket 007 is ticket 7. In every other name they matter, so bundle 007 isn't bundle 7.

## How pay is decided

The pieces that reached a step are those that were cut, less those that were rejected before it. If
a step's tickets fit within that number, they're all paid, however many operators shared the work.

If they don't fit, the step is in **dispute**. Each operator is paid the pieces that are hers even
if all the others are right. The rest are **held**, which means that they wait unpaid until you
resolve the dispute. If two operators claim 12 and 10 of 20 pieces, they're paid 10 and 8, and each
has 2 held. Their other tickets are paid as usual.

A repair ticket is paid on top of the step, as far as its authorization goes. A ticket for a bundle,
step or repair that isn't in the records has no rate, and is held whole.

A row with the same number, operator, bundle, step, pieces and repair as another is a **repeat**.
The ticket was entered twice, so it's counted once.

An operator's pay is rounded once, at the very end, to the nearest poisha. Half a poisha goes up.

NOTES.md has the finer rules.

## Running a payday

From the top of this project, build the program and run it on the example:

    stet build -o tmp/piecework
    tmp/piecework example

The report begins like this, and test/example.out has all of it:

    EARNINGS
    Operator  Sewn  Repaired  Pay Tk  Held pieces  Held Tk
    JAMAL       62         0   76.50            2     3.00
    NASRIN      44         0   66.00            2     3.00
    RAHIMA      74         0   62.90           20    17.00
    SHIRIN      61         3   42.60            0     0.00
    Total      241         3  248.00           24    23.00

    DISPUTED TICKETS
    Bundle 4127, step 10: 40 pieces claimed, but 20 reached the step.
      Ticket  Operator  Row  Pieces  Paid before  Paid now  Held
      501     RAHIMA      2      20            0        20     0
      511     RAHIMA     12      20            0         0    20
      Suggestion: on ticket 501 (row 2), bundle 4172 would fill work that was done but never claimed.
      Or: on ticket 511 (row 12), bundle 4172 would fill work that was done but never claimed.

    Bundle 4172, step 20: 22 pieces claimed, but 20 reached the step.
      Ticket  Operator  Row  Pieces  Paid before  Paid now  Held
      512     NASRIN     13      12            0        10     2
      513     JAMAL      14      10            0         8     2

    WORK DONE BUT NEVER CLAIMED
    Bundle  Step  Pieces  Worth Tk  Shown by
    4172    10        19     16.15  the final count
    4172    30        19     21.38  the final count

Each dispute says what's wrong, and then lists the tickets for that step. Row is where a spreadsheet
shows the ticket in tickets.csv. Each of its pieces was paid before, is paid now or is held.

In the first dispute, Rahima has two tickets for the same 20 pieces, so the later one is held.
Nobody has claimed that step on bundle 4172, so one of them probably has two digits swapped. In the
second, Nasrin and Jamal claim 2 pieces too many, and nothing shows which of them is right.

The report goes on to list the repeats, the shared bundles and repairs that were paid in full, and
the RECORDS TO CHECK, which are oddities that hold back no pay.

To resolve a dispute, check the paper tickets, correct the files and run the program again. A
suggestion changes nothing until you make it. You can also leave a dispute for a later payday.

When you're ready to pay, these commands print the payroll and one operator's pay slip:

    tmp/piecework example --csv pay
    tmp/piecework example --operator Rahima

## Starting the next payday

Once the operators are paid, start the next payday in a **new** folder. Copy the records, and have
the program write the new tickets.csv and debts.csv:

    cp -r example tmp/next
    tmp/piecework example --csv tickets > tmp/next/tickets.csv
    tmp/piecework example --csv debts > tmp/next/debts.csv

Add the new bundles and tickets to those files, and keep the old rows. Their `paid` column stops a
piece from being paid twice, and held pieces come up again. Repeats are left out. This payday's
money is added to `paid_tk` unrounded. A blank `paid_tk` starts from the old `paid` at today's rate,
or stays blank if there's no rate.

Say that Rahima's paper ticket 511 turns out to be for bundle 4172. Correct it, here with `sed` in
place of a spreadsheet, and print the new payroll:

    sed -i 's/^511,Rahima,4127/511,Rahima,4172/' tmp/next/tickets.csv
    tmp/piecework tmp/next --csv pay

Her 20 held pieces are paid, and nothing is paid again:

    operator,sewn,repaired,pay,held
    JAMAL,0,0,0.00,2
    NASRIN,0,0,0.00,2
    RAHIMA,20,0,17.00,0
    SHIRIN,0,0,0.00,0

Always write **both** files, from the folder that was paid. An old debts.csv would be deducted
again, and so would an old tickets.csv's corrections. Without the new debts.csv, what's still owed
is forgotten.

## Upholding a disputed ticket

If the supervisor knows whose ticket is right, write `uphold` on its row in the `settle` column. The
ticket is then paid all its unpaid pieces, and other operators are paid and held as before.
Upholding Nasrin's 12 in the example pays her 12 and Jamal 8. If she had other tickets at that step,
they'd share what's left of what she'd have been paid anyway. The dispute suggests no correction to
an upheld ticket, and has a line under its table:

    Ticket 512 (row 13) is upheld.

Upholding can't pay more pieces than reached the step or were authorized, counting what earlier
paydays paid. So check the table's Held column:

- Upheld pieces that don't fit stay held. If the other ticket was already paid for them, correct or
  cancel it as below.
- If two operators' upheld tickets don't fit together, each gets what's hers even if the other is
  right. Upholding both the 12 and the 10 pays 10 and 8 again, until you remove a mark.

The mark does nothing on a ticket that has no rate or isn't in a dispute. It charges and credits
nobody, needs no `paid_tk`, and stays in the next payday's file.

## Correcting a ticket that was already paid

Correct its other cells, and leave `paid_tk` and `paid_to` as they are. If it now has fewer pieces
than were paid, lower `paid` too. RECORDS TO CHECK then ends with lines like these:

    Ticket 1 (A, row 2): Tk 20.00 was paid, but its paid pieces are now worth Tk 40.00.
    Ticket 1 (A, row 2): it was paid to B.
    Ticket 7 (A, row 5): this repeat shows a payment, so it may have been paid twice.

No money moves until you **settle** the correction, which means putting it through the payroll. You
do that with a mark in the `settle` column. The mark charges the row's **payee**, who is the person
in `paid_to`, or the row's operator if that's blank.

- `yes` charges the payee `paid_tk`, and credits the operator with `paid` times today's rate. The
  first two lines above then go. In the next file the mark is gone, and `paid_tk` and `paid_to`
  start afresh, as blank cells would.
- `yes` waits, as if the row had no mark, while the ticket has no rate, or its step or repair shows
  more pieces paid than the records allow. RECORDS TO CHECK says that it can't be settled yet, and
  the mark stays.
- `cancel` charges the payee `paid_tk`, and credits nothing. Everything else is worked out without
  the ticket, but its repeats are still repeats. In the next file it keeps its mark, and `paid`,
  `paid_tk` and `paid_to` are blank.

A ticket has changed hands if its payee isn't its operator. It has to be marked `yes` before it's
paid any more pieces, and can be upheld on a later payday. Until then, a run that would pay pieces
on it stops. The run lists every such row, once the files have no other mistake:

    piecework: tickets.csv, row 2: it was paid to C, so settle has to be yes first

Corrections have these limits:

- The payee is charged all of `paid_tk`, even if it already mixes two people's money, as it may in
  an older file.
- A deleted row leaves no trace, so cancel it instead. Nor does a row that's corrected while
  `paid_tk` and `paid_to` are blank.
- Changing a rate lists the tickets that were paid at the old one.
- A ticket with no rate gets neither of the first two lines above.
- A repeat is left out of the next payday's file with its cells, so enter any money that was paid
  twice in debts.csv on this payday.

## Accounts

An operator's balance is her credits, less her charges and what debts.csv says that she owes. A
positive balance is added to her pay in full. A negative one is deducted up to a quarter of what she
earned on this payday's pieces, rounded down to a poisha, and the rest is still owed. The report
shows her account under ACCOUNTS, and her slip shows it just before the sum:

    B: earned Tk 40.00, owed Tk 0.00, adjusted by Tk -10.00, still owes Tk 14.00.
      Ticket 2 (row 3): Tk -20.00
      Ticket 4 (row 5): Tk -4.00, cancelled

## When a run stops

If a file has a mistake, the program says where it is, and prints no report. Every refusal applies
to older files too, so one that used to be accepted may need mending.

**Marks.** Any mark but `uphold`, `yes` and `cancel` stops the run. So does a mark on a repeat, or a
`yes` or `cancel` on a row that has `paid` above 0 and a blank `paid_tk`.

**Misspelled names.** A slip in an optional name stops the run, so that it isn't taken as absent.
That covers a file such as `Debts.csv`, whose name differs only in its capitals, if there's no
debts.csv. It also covers a heading in tickets.csv that isn't one of its columns, but would be
`settle`, `paid_tk` or `paid_to` except for one character that's wrong, extra or missing, or two
neighbors swapped. Such a heading is refused even if the column is there too. Worse misspellings,
such as `setel` or `debt.csv`, are ignored.

**Stray quotes.** Two stray quotes, such as ditto marks, make one cell of the rows between them. So
the run stops at any cell that has a line break and at least as many commas as separate the header's
columns, even a heading or an ignored cell. An honest note can be refused for that, so take out its
line breaks or some commas.

A cell with fewer commas doesn't stop the run, since it looks like a note of several lines. So two
stray quotes can still hide a row that was itself typed with too few cells. They can also hide all
of a file's rows, if one opens a heading and the other closes in an earlier column of the last row.

The exit code is 0 if the output was printed, even with disputes. It's 2 for a mistake in the
command or the files, 3 if the output couldn't be written, and 141 if a pipe's reader stopped early.

## Large factories

A million tickets usually take up to about 6 seconds and 1.4 GB. They can take 10 seconds and 1.9 GB
in Bengali, 2.1 GB if they all change hands at once, and half a minute if nearly all are disputed.

## What's proved

The compiler proves the rules below for any records, ticket rows and debts. The proofs start after
the files are read, and stop before anything is printed. They cover the runs that give an answer,
and don't show that a run never fails or crashes. They take it that no repeat has a mark. Such a
file is refused, but that's only tested.

### Counting tickets

- Rows with the same number, operator, bundle, step, pieces and repair count as one ticket,
  however many zeros begin the number. It has the most pieces that any of them shows as paid, and
  the other rows are its repeats. Unless it's cancelled, each of its pieces was paid before, is paid
  now or is held. A row that differs in one of those is another ticket.
- A cancelled ticket is paid nothing, and takes no pieces from anyone. The rules below about pieces
  are for the other tickets.

### Paying pieces

- A step is never paid for more ordinary pieces than were cut, less the rejects recorded before it.
  That counts what the `paid` column shows. If that is already too many, nothing more is paid.
- A reject at a step or after it, the final count, authorizations and tickets that give a repair's
  number don't change that step's pay.
- Tickets that fit within the pieces that reached their step are paid in full, shared or not.
- A repair is paid only to the operator that it names, for its bundle and step, up to its pieces.
  That doesn't count what earlier paydays paid under its number to others, or for other work.
- A ticket is paid at the rate that the records give its step or repair, and never without one.

### Disputes and upheld tickets

- A dispute holds back from each operator who has no upheld ticket in it just the number of pieces
  by which the step is overclaimed, or all their unpaid pieces there if that's fewer. No other step
  is affected.
- Upheld tickets are paid in full if together they fit what earlier paydays left of their step or
  repair. If they're 2 pieces too many, say, each operator has 2 of her unpaid upheld pieces held,
  or all of them if she has fewer.
- In all, an operator is paid the upheld pieces that aren't held, or what she'd have been paid there
  with nothing upheld, whichever is more.
- Upholding a ticket never lowers the pieces that an operator is paid on that payday. The one
  exception is when she already had upheld pieces, and they and another operator's don't all fit.

### Earnings and accounts

- Each operator's earnings add up their own tickets and nobody else's. Each column of the total is
  the sum of the operators'.
- An operator's balance is just their credits, less their charges and debts. An unmarked or upheld
  ticket adds nothing to it. Nor does a `yes` while its ticket has no rate, or its step or repair
  shows more pieces paid than the records allow.
- Before it's rounded to the nearest poisha, an operator's pay less what they still owe is exactly
  their earnings plus their balance. Anyone whose balance isn't 0 has a row in the payroll.
- A positive balance is paid in full. A deduction never takes more than is owed, or more than a
  quarter of this payday's earnings. A debt is left only if that quarter, rounded down to a poisha,
  was all taken.

### Corrections and the next payday

- Whatever `paid_tk` and `paid_to` say, each operator has the same pieces paid and held at each step
  and repair, unless the run stops.
- If a payday pays an operator any pieces on a row, its next `paid_tk` would be charged to nobody
  else. That's checked on every run, and the check stops it just if pieces would be paid on a row
  that isn't being settled, and whose `paid_to` names someone other than its operator.
- An unmarked or upheld ticket's next `paid_tk` is the old one plus exactly this payday's money, and
  a name in `paid_to` stays. Once it has paid pieces, a blank `paid_tk` becomes their worth if
  there's a rate, and a blank `paid_to` becomes its operator.
- Once a `yes` is settled, the ticket's next row has no mark. Marking it `yes` again at the same
  rate would change nobody's balance.

### Unclaimed work

- The unclaimed work that's found at a step is just what the final count, the rejects and the pieces
  paid at later steps show, on any payday. No step's is missed.

## What's only tested

- Reading the files is only tested. That includes looking up each style's rates, placing each
  reject, and telling which spellings are the same name. It also includes stopping the run at a cell
  that may hold another row, or at a near miss for a heading or debts.csv.
- So is all the printing of the report, the pay slip, the payroll and the next payday's two files.
  It's only tested that the next `paid`, `paid_tk`, `paid_to` and debts are written in the right
  cells, and that a slip's rows add up to its sum.
- It's only tested that a cancelled row's payment is blanked, so that it isn't charged twice, and
  that a `yes` that waits always keeps its mark, `paid_tk` and `paid_to` for the next payday.
- Only tests check which suggestions are offered, that they do what they say, and that they leave
  pay alone.
- In a dispute, only tests check which of an operator's tickets is held first, and which tickets are
  listed as upheld.
- For unclaimed work, only tests check what it's worth, which evidence is named for it, and that
  it's listed just once.
- The other lists are only tested too. Those are an account's lines and the debt that it shows as
  owed, the rows that have to be settled first, which row a repeat is said to repeat, and the
  records to check, including the lines about corrected payments.

The tests compare each output with a separate slow model, on generated factories that have several
styles, repair rates, earlier payments, marks and debts, and over two paydays with corrections
between them. The lines about final counts and large repairs, and most refusals of bad files, have
fixed examples. Scripts run the built program on a million tickets, and with its output going to a
full disk.

Two things are checked as the program runs. An amount that's too large to hold exactly is refused,
and the program can only read files in the folder that it's given.

To check it all yourself, run `stet prove --thorough`, and then `stet test --thorough --scripts`.
