import ./samples { payday_of }

test "a final count has to agree with the rejects" {
  bundles = "101,P,20,10,18\n102,P,20,10,17\n103,P,20,10,21\n104,P,20,10,"
  expect warnings(payday_of(bundles, "", rejects: "101,10,2\n102,cutting,1")) == [
    "Bundle 102: 20 cut and 1 rejected should leave 19, but the final count is 17.",
    "Bundle 103: 20 cut and 0 rejected should leave 20, but the final count is 21.",
  ]
}

test "one number on different tickets" {
  expect warnings(payday_of("101,P,20,10,", "7,A,101,10,12,,\n7,B,101,10,8,,\n7,B,101,10,8,,"))
    == ["Ticket 7 has different details in rows 2, 3. Each was taken as a ticket."]
}

test "a repair of more pieces than there were" {
  expect warnings(payday_of("101,P,20,10,", "", repairs: "R1,A,101,10,20,\nR2,A,101,10,21,"))
    == ["Repair R2 authorizes 21, but only 20 reached its step."]
}

test "a reject that's recorded after payday" {
  tickets = "1,A,101,10,20,,20\n2,B,101,20,20,,20"
  expect warnings(payday_of("101,P,20,10 20,", tickets, rejects: "101,10,2"))
    == ["Bundle 101, step 20: earlier paydays paid for 20, but the records now allow 18."]
}
