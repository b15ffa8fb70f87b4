# Reviews

## 2027-01-07, at bc59fa5

### What was tried

- 1,500 drawn factories of four paydays each, against a separate model, with upheld, settled and
  cancelled tickets, repeats, repairs, and changes of operator, step, rate and rejects between
  paydays. Pay, debts, a slip's sum, the carried tickets and the upheld lines all agreed.
- Byte-order marks, both line endings, blank rows, quoted notes that look like tickets, a header
  twice, names that look like formulas, odd and huge amounts, files cut short, links, and output
  sent over its own input.
- A million tickets, ordinary and disputed, and the gaps that README.md and NOTES.md name.

### Bug

**An invisible character in the heading `settle` drops every mark with no warning, so a cancelled
ticket is paid.** Take bundles 41 and 42, each of 20 pieces with one step, 10, at Tk 1. In this
tickets.csv, `<ZWNJ>` stands for U+200C, which Bengali keyboards type. U+200B and U+200D do the same.

    ticket,operator,bundle,step,pieces,repair,paid,settle<ZWNJ>
    1,A,41,10,12,,,uphold
    2,B,41,10,10,,,
    3,C,42,10,20,,,cancel

- Right answer: A is paid Tk 12, B Tk 8 and C nothing. NOTES.md says that invisible characters in a
  cell are dropped, as they are in `uphold<ZWNJ>`. The clerk types this heading by hand, and can't
  see anything wrong with it.
- The program pays A Tk 10, B Tk 8 and C Tk 20. It exits with 0, and has nothing under RECORDS TO
  CHECK.
- `paid_tk<ZWNJ>` is missed too. For a row that records Tk 6.00 paid on 12 pieces, `--csv tickets`
  adds a second `paid_tk` column that says 12.00, so the Tk 6 of arrears no longer count.

### For the owner to decide

Each of these was seen, and breaks no written rule about pay, or follows NOTES.md. The rate is Tk 1.

1. **An upheld ticket can be paid nothing.** If B was paid all 20 pieces, and A's late ticket for 20
   is upheld, the report says "is upheld" and pays A Tk 0. Her slip gives no reason. An upheld repair
   of 5 with 3 authorized is paid 3, and two upheld tickets for the same 20 are both paid nothing.
   These are open questions in NOTES.md. Should the line say that pieces are still held?
2. **A ticket can't be upheld and settled on one payday.** C was paid 10 of a disputed ticket's 12
   pieces, and it turns out to be A's. Marking it `uphold` pays A the other 2. Marking it `yes` on
   the next payday charges C Tk 12 for the Tk 10 that she got, and A ends with Tk 14 for 12 pieces.
   It's README.md's limit on tickets that change hands, but the report doesn't say to settle first.
3. **A suggestion can lead to a cancelled ticket's return.** Row 3 is `2,B,41,10,20`, in a dispute,
   and row 4 is `2,B,42,10,20`, cancelled. The report says that bundle 42 would make row 3 a repeat.
   Once it's corrected, the run stops with "row 4: it repeats row 3, so settle has to be blank".
   Doing just that removes the cancellation. The mark has to move to row 3.
4. **A paid ticket that's mistyped onto a bundle that doesn't exist leaves the report.** Change A's
   paid 20 from bundle 41 to 99, and B's claim for the same 20 is paid, with nothing to check.
5. **Money that was paid twice comes back only by hand.** A paid repeat is listed on one payday and
   then dropped. A paid repair that's given to someone else is paid again, and only listed.
6. **Debts can go without a warning.** A debts.csv that's a broken link within the folder counts as
   no debts, like a missing one. One that's cut short at `A,1` is read as Tk 1.
7. **The payroll changes some names,** though it's for a program. `-A` and `@X` become `'-A` and
   `'@X`, to guard against formulas, while debts.csv keeps names as they are.
8. **README.md's "up to about 6 seconds" is too low where disputes and unclaimed work meet.** With
   975,000 disputed tickets and each bundle's last step unclaimed, the report took 15 s, or 28 s with
   twice the bundles and longer numbers. With 5% disputed it took 6 s, and an ordinary million 4 s.

## 2027-01-07, at c8c2fca

The code is the same as in the review above, so this one looked elsewhere.

### What was tried

- Suggestions and unclaimed work on 4,000 drawn factories, against a separate model, with bundle
  and step numbers one slip apart, repairs, repeats, rejects, wrong final counts and earlier
  payments. All 5,739 suggested values and 19,008 unclaimed steps agreed.
- The same factories' tickets.csv with shuffled columns, mixed line endings, cells of several lines
  and no last line ending. Suggestions named the right rows, `--csv tickets` kept or updated each
  cell as it should, and carrying the file a second time changed nothing.
- The command line: options in any order, odd folder names and operators, and a closed output.
- Stray quotes, UTF-16, semicolons, 16,384 columns, lost leading zeros and more invisible characters.
- A million tickets in Bengali, on routes of 400 steps, all repeats, all with one number, all
  mistyped repairs, all bad rows, and with two columns swapped. None crashed or took over 18 s.

### Bugs

No new one was found. The one above, with `settle<ZWNJ>`, is still there.

### For the owner to decide

Each of these was seen, and the first matters most. Unless it says otherwise, a bundle has 20 pieces
and one step, 10, at Tk 1.

1. **Two ditto marks in a notes column lose a ticket with no warning.** Here C is paid nothing and
   is nowhere in the report, and the exit code is 0:

       ticket,operator,bundle,step,pieces,repair,paid,note
       1,A,41,10,10,,,night
       2,B,41,10,10,,,"
       3,C,42,10,20,,,"

   It's valid CSV, in which C's row is B's note, so it isn't counted as a bug. It takes a text
   editor, since a spreadsheet's escaped quotes are read rightly. `"urgent` on one row and
   `waist 32"` on a later one lose every ticket down to that one. In rejects.csv the same slip loses
   a reject, and a later step is overpaid. Should a note that holds a whole row be listed?
2. **A misspelled optional name is taken as absent.** Under the heading `setle`, a cancelled ticket
   is paid. Where file names have case, a `Debts.csv` that says `A,100` deducts nothing, and
   `--csv debts` drops the debt. Neither gives a warning.
3. **A cancelled ticket that's entered again with a slip is paid, with nothing to check.** With
   `1,A,41,10,20` cancelled, `1,A,41,10,19` is paid Tk 19. That suits a deliberate replacement, but
   between uncancelled rows, one number with different details is listed.
4. **A count that's too large gets no suggestion, and holds all of a sharer's pieces.** A's 12 is
   typed as 120, and B claims the other 8. A is paid 12 and B nothing. If B's ticket comes a payday
   later, A has been paid all 20.
5. **Two disputes can be sent to the same unclaimed work.** With bundles 41 and 42 each claimed
   twice, and 43 finished but unclaimed, both disputes suggest 43. Following both makes a new one.
6. **A reject that's entered twice counts twice.** With steps `10 20` and two rows of `41,10,2`, a
   right ticket for 18 at step 20 has 2 held. The report doesn't mention the rejects while the
   bundle has no final count.
7. **Direction marks stop the run,** though NOTES.md says that invisible characters are dropped.
   U+200E, U+200F and U+202C, which come with pasted text, give "operator has a control character".
   A test asks for this, so NOTES.md may just need to say it.
8. **চাঁদনী is two operators** if its ঁ is typed after the া in one row and before it in another. A
   debt under one spelling isn't deducted from pay under the other.
9. **Bengali files go past README.md's 6 seconds and 1.4 GB.** A million ordinary tickets with
   Bengali digits and full names took 7 to 10 s and up to 1.9 GB, against about 6 s and 1.3 GB with
   Western digits and card numbers.
