import ./samples { payday_of }

test "a slip has each ticket that wasn't already paid" {
  tickets = """
    1,A,101,10,20,,20
    2,A,101,20,12,,
    3,B,101,20,10,,
    4,A,101,30,3,,
    5,A,101,10,2,R1,
    6,A,999,10,5,,
    """
  payday = payday_of("101,P,20,10 20 30,", tickets, repairs: "R1,A,101,10,2,2.5")
  expect slip(payday.lines, "C") is none
  expect slip(payday.lines, "A") == """
    PAY SLIP FOR A
    Ticket  Bundle  Step  Repair  Paid now  Held  Rate Tk  Pay Tk
    2       101     20                  10     2     2.00   20.00
    4       101     30                   3     0    0.375   1.125
    5       101     10    R1             2     0     2.50    5.00
    6       999     10                   0     5
    To pay, to the nearest poisha: Tk 26.13

    """
}
