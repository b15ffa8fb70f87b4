EARNINGS
Operator  Sewn  Repaired  Pay Tk  Held pieces  Held Tk
JAMAL       62         0   76.50            2     3.00
NASRIN      44         0   66.00            2     3.00
RAHIMA      74         0   62.90           20    17.00
SHIRIN      61         3   42.60            0     0.00
Total      241         3  248.00           24    23.00
