import ./samples { full_sheet, two_style_payday }

test "a ticket is upheld only in its own dispute, and only if it has a rate" {
  payday = two_style_payday(full_sheet("""
    1,A,41,10,12,,,,,uphold
    2,B,41,10,10,,,,,
    3,A,55,10,20,,,,,uphold
    4,A,900,10,5,,,,,uphold
    5,B,41,20,25,,,,,
    """))
  tickets = payday.lines.map(line => line.outcome.ticket)
  upheld = find(payday).map(dispute => {
    tickets.filter(ticket => dispute.upholds(ticket)).map(ticket => ticket.number).join(" ")
  })

  expect upheld == ["1", "", ""]
}
