import random
import ./factory { Draw, Paper }
import ./input { Files }
import ./model
import ./samples { payday_of }

test "the pay sheet can't run a name as a formula" {
  expect pay_sheet(payday_of("101,P,2000,10,", "1,=A1,101,10,1500,,\n2,B,101,10,501,,")).lines()
    == ["operator,sewn,repaired,pay,held", `"'=A1","1499","0","1499.00","1"`, "B,500,0,500.00,1"]
}

test "carried tickets keep what the clerk typed" {
  header = "\u{feff}note, Paid,ticket,operator,bundle,step,pieces,repair\r\n"
  typed = "{header}\"torn,\nglued\",৩,1,a,101,10,১২,\r\n\r\n,,2,b,101,10,10,\r\n,,2,b,101,10,10,\r\n,,3,b,9,10,5,"
  payday = Payday.of(Files { ..samples.files_of("101,P,20,10,", ""), tickets: typed })
  expect carried_tickets(payday, typed)
    == "{header}\"torn,\nglued\",10,1,a,101,10,১২,\r\n\r\n,8,2,b,101,10,10,\r\n,,3,b,9,10,5,"
}

// Types up tickets with shuffled columns, two columns of notes, and blank rows here and there.
fn untidy(papers: [Paper], seed: u32) -> Text {
  var rng = random.new(u64(seed)), order: List<Int> = [0, 1, 2, 3, 4, 5, 6, 7, 8]
  rng.shuffle(edit order)

  header = "ticket,operator,bundle,step,pieces,repair,Paid,note,note"
  var text: Text = rng.choice(["", "\u{feff}", "\n"]) else ""
  for row in [Text(header)] + papers.map(paper => "{paper.typed()},\"torn\r\n\nin two\",") {
    cells = row.split(',').list()
    text += order.map(at => cells[at]).join(",")
    text += rng.choice(["\n", "\r\n", "\n\n", "\n \n", "\r\n,,\r\n"]) else ""
  }

  text
}

test "each carried ticket shows all that it was paid, however the file is laid out" (draw: Draw) {
  factory = draw.factory()
  typed = untidy(factory.papers, draw.seed)
  carried = carried_tickets(Payday.of(Files { ..factory.files(), tickets: typed }), typed)
  expect input.read_tickets(carried)
      .map(each => (each.number, each.operator, Int(each.paid_before)))
    == model.entries(factory).map(each => {
      (each.paper.spelling(), each.paper.job.operator, each.paper.paid + each.paid_now)
    })
}
