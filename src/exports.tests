import random
import ./factory { Draw, Paper, amount_cell }
import ./input { Files }
import ./model
import ./samples { full_header, full_sheet, payday_of, short_header }

test "the pay sheet can't run a name as a formula" {
  expect pay_sheet(payday_of("101,P,2000,10,", "1,=A1,101,10,1500,,\n2,B,101,10,501,,")).lines()
    == ["operator,sewn,repaired,pay,held", `"'=A1","1499","0","1499.00","1"`, "B,500,0,500.00,1"]
}

test "carried tickets keep what the clerk typed" {
  header = "\u{feff}note, Paid,ticket,operator,bundle,step,pieces,repair"
  typed = "{header}\r\n\"torn,\nglued\",৩,1,a,101,10,১২,\r\n\r\n,,2,b,101,10,10,\r\n,,2,b,101,10,10,\r\n,,3,b,9,10,5,"
  payday = Payday.of(Files { ..samples.files_of("101,P,20,10,", ""), tickets: typed })
  expect carried_tickets(payday, typed)
    == "{header},paid_tk,paid_to\r\n\"torn,\nglued\",10,1,a,101,10,১২,,10.00,A\r\n\r\n,8,2,b,101,10,10,,8.00,B\r\n,,3,b,9,10,5,,,"
}

// Types up tickets with shuffled columns, two columns of notes, and blank rows here and there.
fn untidy(papers: [Paper], seed: u32) -> Text {
  var rng = random.new(u64(seed)), order: List<Int> = [0, 1, 2, 3, 4, 5, 6, 7, 8, 9, 10, 11]
  rng.shuffle(edit order)

  header = "ticket,operator,bundle,step,pieces,repair,Paid,Paid_Tk,paid_to,Settle,note,note"
  var text: Text = rng.choice(["", "\u{feff}", "\n"]) else ""
  for row in [Text(header)] + papers.map(paper => "{paper.typed()},\"torn\r\n\nin two\",") {
    cells = row.split(',').list()
    text += order.map(at => cells[at]).join(",")
    text += rng.choice(["\n", "\r\n", "\n\n", "\n \n", "\r\n,,\r\n"]) else ""
  }

  text
}

test "each carried ticket shows all that it was paid, however the file is laid out" (draw: Draw) {
  factory = draw.factory()
  typed = untidy(factory.papers, draw.seed)
  carried = carried_tickets(Payday.of(Files { ..factory.files(), tickets: typed }), typed)
  expect input.read_tickets(carried).map(each => {
    (
      each.number,
      each.operator,
      Int(each.paid_before),
      each.paid_tk?.units,
      each.paid_to,
      each.mark?.name else "",
    )
  })
    == model.next_papers(factory).map(next => {
      (next.spelling(), next.job.operator, next.paid, next.paid_tk, next.paid_to, next.settle[..])
    })
}

fn carried_from(typed: Str, repairs: Str = "") -> Text {
  carried_tickets(samples.two_style_payday(typed, repairs), typed)
}

test "a file from before paid_tk and paid_to gets both" {
  typed = """
    {short_header},note
    1,Rahima,41,10,12,,,torn
    2,Jamal,41,10,10,,,
    003,Rahima,68,10,1001,,,
    4,Jamal,55,10,20,,15,
    5,Jamal,900,10,20,,20,
    6,Jamal,901,10,20,,,
    7,Shirin,55,10,3,R1,,
    """
  expect carried_from(typed, repairs: "R1,Shirin,55,10,3,0") == """
    {short_header},note,paid_tk,paid_to
    1,Rahima,41,10,12,,10,torn,10.00,RAHIMA
    2,Jamal,41,10,10,,8,,8.00,JAMAL
    003,Rahima,68,10,1001,,1001,,1126.125,RAHIMA
    4,Jamal,55,10,20,,20,,20.00,JAMAL
    5,Jamal,900,10,20,,20,,,JAMAL
    6,Jamal,901,10,20,,,,,
    7,Shirin,55,10,3,R1,3,,0.00,SHIRIN
    """
}

test "this payday's money is added to what was paid at another rate" {
  typed = """
    ticket,operator,paid_tk,bundle,step,pieces,repair,paid
    1,A,10.00,41,20,12,,10
    2,B,7,41,10,20,,20
    7,A,,55,10,10,,
    007,A,10.00,55,10,10,,10

    """
  expect carried_from(typed) == """
    ticket,operator,paid_tk,bundle,step,pieces,repair,paid,paid_to
    1,A,14.00,41,20,12,,12,A
    2,B,7,41,10,20,,20,B
    007,A,10.00,55,10,10,,10,A

    """
}

test "paid_tk is added after paid_to if only it is missing, and blank rows stay as typed" {
  expect carried_from("\n{short_header},Paid_To\n,,\n1,A,41,10,2,,,a\n \n2,A,9,10,2,,,\"\"")
    == "\n{short_header},Paid_To,paid_tk\n,,\n1,A,41,10,2,,2,a,2.00\n \n2,A,9,10,2,,,\"\","
}

test "a cell whose value doesn't change stays as typed" {
  header = "{short_header},paid_tk,paid_to\n"
  kept = "1,A,41,10,5,,৫,৫, a\n2,A,9,10,5,,5, ,b\n3,A,9,10,5,,5,7,b\n4,A,9,10,5,,0,7, \n"
  expect carried_from("{header}{kept}5,A,41,10,3,R1,1,২,a", repairs: "R1,A,41,10,3,0")
    == "{header}{kept}5,A,41,10,3,R1,3,২,a"
}

// Otherwise a ticket that nobody touched would seem to have been paid to someone else.
test "paid_to reads back as the operator, whatever the name" (name: Text) {
  typed = "{short_header}\n1,\"{name.replace("\"", "\"\"")}\",41,10,5,,"
  given = input.read_tickets(typed) catch _ { return }
  expect input.read_tickets(carried_from(typed))[0].paid_to == given[0].operator
}

test "the next debts match the model" (draw: Draw) {
  factory = draw.factory()
  rows = model.by_operator(factory)
    .filter(person => person.still_owed() > 0)
    .map(person => "{person.name},{amount_cell(person.still_owed())}\n")
  expect carried_debts(Payday.of(factory.files())) == "operator,owed\n{rows.join("")}"
}

fn debts_from(rows: Str) -> Text {
  carried_debts(Payday.of(Files { ..samples.files_of("", ""), debts: "operator,owed\n{rows}" }))
}

test "debts are listed like earnings, with exact amounts and unguarded names" {
  expect debts_from("op10,1200\nop9,0.0001\n=A1,1\n'=A1,2\n\"B, \"\"C\"\"\",0.125\nZ,0")
    == "operator,owed\n'=A1,2.00\n=A1,1.00\n\"B, \"\"C\"\"\",0.125\nOP9,0.0001\nOP10,1200.00\n"
}

// Otherwise the debt would never be deducted from that operator's pay.
test "a debtor's name reads back, whatever it is" (name: Text) {
  row = "\"{name.replace("\"", "\"\"")}\",1"
  given = input.read_debts("operator,owed\n{row}") catch _ { return }
  expect input.read_debts(debts_from(row)) == given
}

test "a cancelled row keeps its mark, loses its payment and its repeats, and gets any new columns" {
  expect carried_from("{short_header},settle\n1,A,41,10,5,,0,Cancel\n01,A,41,10,5,,,")
    == "{short_header},settle,paid_tk,paid_to\n1,A,41,10,5,,,Cancel,,"
  expect carried_from("{full_header}\n1,A,900,10,5,,৫,7,b,cancel")
    == "{full_header}\n1,A,900,10,5,,,,,cancel"
}

test "a settled row starts afresh, and a waiting one is carried as if unmarked" {
  typed = """
    1,a,41,10,5,,5,৫, a,Yes
    2,A,41,20,5,,2,7,B,yes
    3,A,55,10,20,,0,20,B,yes
    4,B,55,10,20,,,,,
    5,A,55,20,21,,21,7,,Yes
    6,A,900,10,5,,,,,yes
    """
  expect carried_from(full_sheet(typed)) == full_sheet("""
    1,a,41,10,5,,5,৫, a,
    2,A,41,20,5,,5,10.00,A,
    3,A,55,10,20,,0,,,
    4,B,55,10,20,,,,,
    5,A,55,20,21,,21,7,A,Yes
    6,A,900,10,5,,,,,yes
    """)
}
