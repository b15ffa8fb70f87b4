import ./input { Files }
import ./samples { payday_of }

test "the pay sheet can't run a name as a formula" {
  expect pay_sheet(payday_of("101,P,2000,10,", "1,=A1,101,10,1500,,\n2,B,101,10,501,,")).lines()
    == ["operator,sewn,repaired,pay,held", `"'=A1","1499","0","1499.00","1"`, "B,500,0,500.00,1"]
}

test "carried tickets keep what the clerk typed" {
  header = "\u{feff}note, Paid,ticket,operator,bundle,step,pieces,repair\r\n"
  typed = "{header}\"torn,\nglued\",৩,1,a,101,10,১২,\r\n\r\n,,2,b,101,10,10,\r\n,,2,b,101,10,10,\r\n,,3,b,9,10,5,"
  payday = Payday.of(Files { ..samples.files_of("101,P,20,10,", ""), tickets: typed })
  expect carried_tickets(payday, typed)
    == "{header}\"torn,\nglued\",10,1,a,101,10,১২,\r\n\r\n,8,2,b,101,10,10,\r\n,,3,b,9,10,5,"
}
