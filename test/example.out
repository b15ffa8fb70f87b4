EARNINGS
Operator  Sewn  Repaired  Pay Tk  Held pieces  Held Tk
JAMAL       62         0   76.50            2     3.00
NASRIN      44         0   66.00            2     3.00
RAHIMA      74         0   62.90           20    17.00
SHIRIN      61         3   42.60            0     0.00
Total      241         3  248.00           24    23.00

DISPUTED TICKETS
Bundle 4127, step 10: 40 pieces claimed, but 20 reached the step.
  Ticket  Operator  Row  Pieces  Paid before  Paid now  Held
  501     RAHIMA      2      20            0        20     0
  511     RAHIMA     12      20            0         0    20
  Suggestion: on ticket 501 (row 2), bundle 4172 would fill work that was done but never claimed.
  Or: on ticket 511 (row 12), bundle 4172 would fill work that was done but never claimed.

Bundle 4172, step 20: 22 pieces claimed, but 20 reached the step.
  Ticket  Operator  Row  Pieces  Paid before  Paid now  Held
  512     NASRIN     13      12            0        10     2
  513     JAMAL      14      10            0         8     2

WORK DONE BUT NEVER CLAIMED
Bundle  Step  Pieces  Worth Tk  Shown by
4172    10        19     16.15  the final count
4172    30        19     21.38  the final count

TICKETS ENTERED TWICE, COUNTED ONCE
Ticket 507 (JAMAL): row 17 repeats row 8.

SHARED BUNDLES AND REPAIRS, PAID IN FULL
Bundle 4135, step 20: NASRIN 14 + JAMAL 10 of 24 pieces
Bundle 4135, step 20, repair R1: SHIRIN 3 of 3 pieces

RECORDS TO CHECK
Bundle 4172: 20 cut and 0 rejected should leave 20, but the final count is 19.
