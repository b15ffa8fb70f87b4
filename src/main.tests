// These tests run the real main on a simulated machine, with a payday's files in its folder `day`.
import server/scenarios { CommandResult, run_command, write_file }
import ./samples { files_of, full_sheet, short_header, short_sheet, two_style_files }

const example = embed "../example/"
const expected_report: Str = embed "../test/example.out"

fn with_example(scene: fn()) {
  scenarios.run(main, autostart: false, () => {
    for (name, contents) in example { write_file("day/{name}", contents) }
    scene()
  })
}

fn with_files(files: Files, scene: fn()) {
  scenarios.run(main, autostart: false, () => {
    write_file("day/rates.csv", files.rates)
    write_file("day/bundles.csv", files.bundles)
    write_file("day/rejects.csv", files.rejects)
    write_file("day/repairs.csv", files.repairs)
    write_file("day/tickets.csv", files.tickets)
    if files.debts is some(debts) { write_file("day/debts.csv", debts) }
    scene()
  })
}

fn refusal(message: Str) -> CommandResult { CommandResult { exit_code: 2, stderr: message } }

test "the example" with scenarios {
  with_example(() => {
    expect run_command("day") == CommandResult { stdout: expected_report }
  })
}

test "bad input is refused, and nothing is printed" with scenarios {
  with_example(() => {
    expect run_command("night") == refusal("piecework: night/rates.csv: no such file or folder\n")

    write_file("day/tickets.csv", short_sheet("1,,4127,10,20,,\n2,A,4127,10,20,,21\n"))
    expect run_command("day") == refusal(
      "piecework: tickets.csv, row 2: operator is blank\n"
        + "piecework: tickets.csv, row 3: paid is more than pieces; lower paid, and leave paid_tk as it is\n"
    )
  })
}

test "a negative paid_tk, and a paid above pieces, stop the run" with scenarios {
  with_example(() => {
    rows = "1,A,41,10,20,,20,-20,A\n1,A,41,10,8,,10,10.00,A\n"
    write_file("day/tickets.csv", "{short_header},paid_tk,paid_to\n{rows}")
    expect run_command("day") == refusal("""
      piecework: tickets.csv, row 2: paid_tk is "-20", but has to be 0 or more taka, with up to 4 decimal places
      piecework: tickets.csv, row 3: paid is more than pieces; lower paid, and leave paid_tk as it is

      """)
  })
}

test "an amount that can't be held is refused" with scenarios {
  with_example(() => {
    write_file(
      "day/repairs.csv",
      "repair,operator,bundle,step,pieces,rate\nR1,Shirin,4135,20,3,900000000000000",
    )
    expect run_command("day")
      == refusal("piecework: an amount is too large to add up, so check the rates and pieces\n")
  })
}

test "a paid_tk that would grow too large is refused, and isn't carried" with scenarios {
  with_example(() => {
    write_file("day/tickets.csv", "paid_tk,{short_header}\n922337203685477,1,A,4127,10,20,,\n")
    expect run_command("day --csv pay").stdout.ends_with("\nA,20,0,17.00,0\n")
    expect run_command("day --csv tickets")
      == refusal("piecework: an amount is too large to add up, so check the rates and pieces\n")
  })
}

test "the next payday pays only what was held and has since been freed" with scenarios {
  with_example(() => {
    expect run_command("day --csv pay").stdout.contains("\nRAHIMA,74,0,62.90,20\n")

    carried = run_command("day --csv tickets").stdout
    write_file("day/tickets.csv", carried.replace("511,Rahima,4127", "511,Rahima,4172"))
    expect run_command("day --csv pay").stdout.lines() == [
      "operator,sewn,repaired,pay,held",
      "JAMAL,0,0,0.00,2",
      "NASRIN,0,0,0.00,2",
      "RAHIMA,20,0,17.00,0",
      "SHIRIN,0,0,0.00,0",
    ]
  })
}

test "a pay slip" with scenarios {
  with_example(() => {
    expect run_command("day --operator shirin").stdout.ends_with("Tk 42.60\n")
    expect run_command("day --operator Sumi")
      == refusal("piecework: operator SUMI has no tickets\n")
    expect run_command("day --operator Shirin --csv pay").exit_code == 2
  })
}

test "an operator is found by Bengali digits" with scenarios {
  with_example(() => {
    write_file("day/tickets.csv", short_sheet("1,OP7,4127,10,20,,\n"))
    expect run_command("day --operator op৭").stdout.ends_with("Tk 17.00\n")
  })
}

// test/full.sh tries output that's lost to a full disk.
test "a reader that stops early ends the program quietly, as with `| head`" with scenarios {
  with_example(() => {
    command = scenarios.start_command("day --csv tickets", has_piped_output: true)
    command.close_output()
    expect command.wait_for_exit(5s) == 141
    expect command.stderr().is_empty()
  })
}

test "a debt is deducted, and a debtor with no tickets has a row and a slip" with scenarios {
  with_example(() => {
    write_file("day/debts.csv", "operator,owed\nRahima,1\nSumi,1200\nrahima,২\nTania,0\n")
    expect run_command("day --csv pay").stdout.lines()[3..]
      == ["RAHIMA,74,0,59.90,20", "SHIRIN,61,3,42.60,0", "SUMI,0,0,0.00,0"]
    expect run_command("day --operator Sumi").stdout == """
      PAY SLIP FOR SUMI
      Ticket  Bundle  Step  Repair  Paid now  Held  Rate Tk  Pay Tk
      SUMI: earned Tk 0.00, owed Tk 1,200.00, adjusted by Tk +0.00, still owes Tk 1,200.00.
      To pay, to the nearest poisha: Tk 0.00

      """
    expect run_command("day --operator Tania")
      == refusal("piecework: operator TANIA has no tickets\n")
  })
}

test "a debts.csv that can't be read is never taken for no debts" with scenarios {
  with_example(() => {
    write_file("day/debts.csv", "operator,owed\n,1\nA,\nA,-1\n")
    expect run_command("day") == refusal("""
      piecework: debts.csv, row 2: operator is blank
      piecework: debts.csv, row 3: owed is blank
      piecework: debts.csv, row 4: owed is "-1", but has to be 0 or more taka, with up to 4 decimal places

      """)

    too_much = "operator,owed\nA,900000000000000\nA,900000000000000"
    for contents in [concat([""]), concat(["operator,owes"]), [0xff], concat([too_much])] {
      write_file("day/debts.csv", contents)
      expect run_command("day") is CommandResult { exit_code: 2, stdout: "", .. }
    }
  })
}

test "the next debts have just a header if nobody owes" with scenarios {
  with_example(() => {
    expect run_command("day --csv debts") == CommandResult { stdout: "operator,owed\n" }
  })
}

test "a mark on a repeat, or on a paid row with no paid_tk, stops the run" with scenarios {
  with_example(() => {
    write_file(
      "day/tickets.csv",
      full_sheet("7,A,41,10,10,,10,10.00,A,\n007,A,41,10,10,,,,,cancel\n"),
    )
    expect run_command("day")
      == refusal("piecework: tickets.csv, row 3: it repeats row 2, so settle has to be blank\n")

    write_file("day/tickets.csv", full_sheet("1,A,41,10,20,,20,,,cancel\n"))
    expect run_command("day --csv pay")
      == refusal("piecework: tickets.csv, row 2: settle needs paid_tk, since paid is above 0\n")
  })
}

// A payday with corrections, a cancelled ticket and debts.
fn with_corrections(scene: fn()) {
  rows = """
    1,A,41,20,20,,20,20.00,A,yes
    2,A,41,10,20,,20,20.00,B,YES
    3,B,55,10,20,,,,,
    4,C,55,10,20,,20,20.00,C,cancel
    5,B,55,20,10,,,,,yes
    6,D,68,10,9,,,,,

    """
  debts = "operator,owed\nE,1200\nA,5\nD,3\nd,২\nF,0\n"
  with_files(Files { ..two_style_files(full_sheet(rows)), debts }, scene)
}

test "the report on a payday with corrections" with scenarios {
  with_corrections(() => {
    expect run_command("day").stdout == """
      EARNINGS
      Operator  Sewn  Repaired  Pay Tk  Held pieces  Held Tk
      A            0         0   35.00            0     0.00
      B           30         0   30.00            0     0.00
      C            0         0    0.00            0     0.00
      D            9         0    7.60            0     0.00
      E            0         0    0.00            0     0.00
      Total       39         0   72.60            0     0.00

      ACCOUNTS
      A: earned Tk 0.00, owed Tk 5.00, adjusted by Tk +35.00, still owes Tk 0.00.
        Ticket 1 (row 2): Tk +20.00
        Ticket 2 (row 3): Tk +20.00
      B: earned Tk 40.00, owed Tk 0.00, adjusted by Tk -10.00, still owes Tk 10.00.
        Ticket 2 (row 3): Tk -20.00
      C: earned Tk 0.00, owed Tk 0.00, adjusted by Tk +0.00, still owes Tk 20.00.
        Ticket 4 (row 5): Tk -20.00, cancelled
      D: earned Tk 10.125, owed Tk 5.00, adjusted by Tk -2.53, still owes Tk 2.47.
      E: earned Tk 0.00, owed Tk 1,200.00, adjusted by Tk +0.00, still owes Tk 1,200.00.

      DISPUTED TICKETS
      None.

      WORK DONE BUT NEVER CLAIMED
      None.

      TICKETS ENTERED TWICE, COUNTED ONCE
      None.

      SHARED BUNDLES AND REPAIRS, PAID IN FULL
      None.

      RECORDS TO CHECK
      None.

      """
  })
}

test "both files are carried, and the next payday deducts only what's still owed" with scenarios {
  with_corrections(() => {
    tickets = run_command("day --csv tickets").stdout
    expect tickets == full_sheet("""
      1,A,41,20,20,,20,40.00,A,
      2,A,41,10,20,,20,20.00,A,
      3,B,55,10,20,,20,20.00,B,
      4,C,55,10,20,,,,,cancel
      5,B,55,20,10,,10,20.00,B,
      6,D,68,10,9,,9,10.125,D,

      """)
    debts = run_command("day --csv debts").stdout
    expect debts == "operator,owed\nB,10.00\nC,20.00\nD,2.47\nE,1200.00\n"

    write_file(
      "day/tickets.csv",
      "{tickets}04,C,55,10,20,,,,,\n7,B,68,10,100,,,,,\n8,C,55,20,10,,,,,\n",
    )
    write_file("day/debts.csv", debts)
    expect run_command("day --csv pay").stdout == """
      operator,sewn,repaired,pay,held
      A,0,0,0.00,0
      B,100,0,102.50,0
      C,10,0,15.00,0
      D,0,0,0.00,0
      E,0,0,0.00,0

      """
  })
}

// Steps 10 and 20 pay Tk 2 and 1.50, and the tickets' rows have a cell for `settle`.
fn with_rulings(bundles: Str, rows: Str, scene: fn()) {
  rates = "style,step,rate\nP,10,2\nP,20,1.5\n"
  with_files(Files { ..files_of(bundles, ""), rates, tickets: full_sheet(rows) }, scene)
}

test "an upheld row keeps its mark as typed, and isn't paid again" with scenarios {
  rival = "2,B,41,10,10,,8,16.00,B,\n"
  with_rulings("41,P,20,10,", "1,A,41,10,12,,10,,,Uphold\n{rival}", () => {
    carried = run_command("day --csv tickets").stdout
    expect carried == full_sheet("1,A,41,10,12,,12,24.00,A,Uphold\n{rival}")

    write_file("day/tickets.csv", carried)
    expect run_command("day --csv pay").stdout
      == "operator,sewn,repaired,pay,held\nA,0,0,0.00,0\nB,0,0,0.00,2\n"
  })
}

test "the payroll pays two upheld tickets that fit, less any debt" with scenarios {
  rows = "1,C,41,20,22,,,,,\n2,A,41,20,8,,,,,uphold\n3,B,41,20,12,,,,,uphold\n4,C,41,10,24,,,,,"
  with_rulings("41,P,24,10 20,", rows, () => {
    write_file("day/rejects.csv", "bundle,after,pieces\n41,10,2\n")
    write_file("day/debts.csv", "operator,owed\nA,50\n")
    expect run_command("day --csv pay").stdout == """
      operator,sewn,repaired,pay,held
      A,8,0,9.00,0
      B,12,0,18.00,0
      C,26,0,51.00,20

      """
  })
}

test "a slip shows an upheld ticket paid ahead of an earlier row" with scenarios {
  rows = "1,A,41,10,9,,,,,\n2,B,41,10,6,,,,,\n3,A,41,10,10,,,,,uphold"
  with_rulings("41,P,20,10,", rows, () => {
    write_file("day/debts.csv", "operator,owed\nA,50\n")
    expect run_command("day --operator A").stdout == """
      PAY SLIP FOR A
      Ticket  Bundle  Step  Repair  Paid now  Held  Rate Tk  Pay Tk
      1       41      10                   4     5     2.00    8.00
      3       41      10                  10     0     2.00   20.00
      A: earned Tk 28.00, owed Tk 50.00, adjusted by Tk -7.00, still owes Tk 43.00.
      To pay, to the nearest poisha: Tk 21.00

      """
  })
}

test "the report pays an upheld ticket, and says so under its dispute" with scenarios {
  rows = "1,A,41,10,12,,,,,uphold\n2,B,41,10,10,,,,,"
  with_rulings("41,P,20,10,", rows, () => {
    expect run_command("day").stdout == """
      EARNINGS
      Operator  Sewn  Repaired  Pay Tk  Held pieces  Held Tk
      A           12         0   24.00            0     0.00
      B            8         0   16.00            2     4.00
      Total       20         0   40.00            2     4.00

      DISPUTED TICKETS
      Bundle 41, step 10: 22 pieces claimed, but 20 reached the step.
        Ticket  Operator  Row  Pieces  Paid before  Paid now  Held
        1       A           2      12            0        12     0
        2       B           3      10            0         8     2
        Ticket 1 (row 2) is upheld.

      WORK DONE BUT NEVER CLAIMED
      None.

      TICKETS ENTERED TWICE, COUNTED ONCE
      None.

      SHARED BUNDLES AND REPAIRS, PAID IN FULL
      None.

      RECORDS TO CHECK
      None.

      """
  })
}

test "only the ticket that isn't upheld gets a suggestion" with scenarios {
  rows = "1,A,41,10,20,,,,,\n2,A,41,10,20,,,,,uphold"
  with_rulings("41,P,20,10,20\n14,P,20,10,20", rows, () => {
    expect run_command("day").stdout == """
      EARNINGS
      Operator  Sewn  Repaired  Pay Tk  Held pieces  Held Tk
      A           20         0   40.00           20    40.00
      Total       20         0   40.00           20    40.00

      DISPUTED TICKETS
      Bundle 41, step 10: 40 pieces claimed, but 20 reached the step.
        Ticket  Operator  Row  Pieces  Paid before  Paid now  Held
        1       A           2      20            0         0    20
        2       A           3      20            0        20     0
        Ticket 2 (row 3) is upheld.
        Suggestion: on ticket 1 (row 2), bundle 14 would fill work that was done but never claimed.

      WORK DONE BUT NEVER CLAIMED
      Bundle  Step  Pieces  Worth Tk  Shown by
      14      10        20     40.00  the final count

      TICKETS ENTERED TWICE, COUNTED ONCE
      None.

      SHARED BUNDLES AND REPAIRS, PAID IN FULL
      None.

      RECORDS TO CHECK
      None.

      """
  })
}

test "uphold does nothing without a rate, or outside a dispute" with scenarios {
  rows = "1,A,14,10,20,,,,,uphold\n2,B,77,10,20,,20,30,B,uphold"
  with_rulings("41,P,20,10,20\n77,P,20,10,20", rows, () => {
    expect run_command("day").stdout == """
      EARNINGS
      Operator  Sewn  Repaired  Pay Tk  Held pieces  Held Tk
      A            0         0    0.00           20    0.00+
      B            0         0    0.00            0     0.00
      Total        0         0    0.00           20    0.00+
      + Some held pieces match no record, so they have no rate yet.

      DISPUTED TICKETS
      Bundle 14, step 10: there's no such bundle.
        Ticket  Operator  Row  Pieces  Paid before  Paid now  Held
        1       A           2      20            0         0    20
        Suggestion: on ticket 1 (row 2), bundle 41 would fill work that was done but never claimed.

      WORK DONE BUT NEVER CLAIMED
      Bundle  Step  Pieces  Worth Tk  Shown by
      41      10        20     40.00  the final count

      TICKETS ENTERED TWICE, COUNTED ONCE
      None.

      SHARED BUNDLES AND REPAIRS, PAID IN FULL
      None.

      RECORDS TO CHECK
      Ticket 2 (B, row 3): Tk 30.00 was paid, but its paid pieces are now worth Tk 40.00.

      """
  })
}

// Bundles 41, 42 and 43 have 20 pieces, and step 10 pays Tk 1. `tickets` is all of tickets.csv.
fn with_tickets(tickets: Str, scene: fn()) {
  with_files(Files { ..files_of("41,P,20,10,\n42,P,20,10,\n43,P,20,10,", ""), tickets }, scene)
}

// Whichever output is asked for, the run stops with just these messages.
fn expect_stop(messages: [Text]) {
  expected = refusal(messages.map(message => "piecework: {message}\n").join(""))
  for output in ["", " --csv pay", " --csv tickets", " --csv debts", " --operator A"] {
    expect run_command("day{output}") == expected
  }
}

const joined_rows =
  "a quote may have joined two rows, since a cell has a line break and a row's commas"

test "two ditto marks in a column of notes stop the run" with scenarios {
  rows = "1,A,41,10,10,,,night\n2,B,41,10,10,,,\"\n3,C,42,10,20,,,\"\n"
  with_tickets("{short_header},note\n{rows}", () => {
    expect_stop(["tickets.csv, row 3: {joined_rows}"])
  })
}

test "a reject inside another's note stops the run" with scenarios {
  with_tickets(short_sheet("1,A,41,20,20,,\n"), () => {
    write_file("day/bundles.csv", "bundle,style,pieces,steps,final\n41,P,20,10 20,\n42,P,20,10 20,")
    write_file("day/rejects.csv", "bundle,note,after,pieces\n42,\"oil,10,1\n41,waist 32\",10,2\n")
    expect_stop(["rejects.csv, row 2: {joined_rows}"])
  })
}

test "headings with invisible characters are read, and are carried as typed" with scenarios {
  header = "{short_header}\u{200b},paid\u{200d}_tk,\u{202a}paid_to\u{202c},Settle\u{200c},note\n"
  typed = """
    1,A,41,10,12,,,,,uphold,
    2,B,41,10,10,,,,,,"torn, wet,
    and glued"
    3,C,42,10,20,,,,,cancel,
    4,D,42,10,12,,10,6.00,D,,

    """
  with_tickets(header + typed, () => {
    expect run_command("day --csv tickets").stdout == header + """
      1,A,41,10,12,,12,12.00,A,uphold,
      2,B,41,10,10,,8,8.00,B,,"torn, wet,
      and glued"
      3,C,42,10,20,,,,,cancel,
      4,D,42,10,12,,12,8.00,D,,

      """
  })
}

test "a ticket is cancelled under a settle that ends in an invisible character" with scenarios {
  with_tickets("{short_header},settle\u{200c}\n3,C,42,10,20,,,cancel\n", () => {
    expect run_command("day --csv pay").stdout == "operator,sewn,repaired,pay,held\nC,0,0,0.00,0\n"
  })
}

test "a ticket that changed hands isn't paid until it's settled, and then nobody loses"
    with scenarios {
  rival = "2,B,41,10,10,,8,8.00,B,\n"
  with_tickets(full_sheet("1,A,41,10,12,,10,10.00,C,uphold\n{rival}"), () => {
    expect_stop(["tickets.csv, row 2: it was paid to C, so settle has to be yes first"])

    write_file("day/tickets.csv", full_sheet("1,A,41,10,12,,10,10.00,C,yes\n{rival}"))
    expect run_command("day --csv pay").stdout.contains("\nA,0,0,10.00,2\n")
    expect run_command("day --csv debts").stdout == "operator,owed\nC,10.00\n"

    carried = run_command("day --csv tickets").stdout
    write_file("day/tickets.csv", carried.replace("10.00,A,", "10.00,A,uphold"))
    expect run_command("day --csv pay").stdout.contains("\nA,2,0,2.00,0\n")
  })
}

test "every row that has to be settled first is listed, once the files have no other mistake"
    with scenarios {
  rows = "1,A,41,10,12,,10,10.00,c,\n2,B,42,10,5,,2,2.00,b,\n3,B,43,10,5,,,,D,uphold\n"
  with_tickets(full_sheet(rows), () => {
    expect_stop([
      "tickets.csv, row 2: it was paid to C, so settle has to be yes first",
      "tickets.csv, row 4: it was paid to D, so settle has to be yes first",
    ])

    write_file("day/debts.csv", "operator,owed\nA,\n")
    expect_stop(["debts.csv, row 2: owed is blank"])
  })
}

test "a ticket that changed hands is only listed if it's paid no pieces now" with scenarios {
  rows = """
    1,A,41,10,12,,10,10.00,C,yes
    2,B,42,10,12,,10,10.00,D,
    3,C,42,10,10,,8,8.00,C,
    4,C,41,10,8,,,,,
    """
  with_tickets(full_sheet(rows), () => {
    expect run_command("day").stdout == """
      EARNINGS
      Operator  Sewn  Repaired  Pay Tk  Held pieces  Held Tk
      A            2         0   12.00            0     0.00
      B            0         0    0.00            2     2.00
      C            8         0    6.00            2     2.00
      Total       10         0   18.00            4     4.00

      ACCOUNTS
      A: earned Tk 2.00, owed Tk 0.00, adjusted by Tk +10.00, still owes Tk 0.00.
        Ticket 1 (row 2): Tk +10.00
      C: earned Tk 8.00, owed Tk 0.00, adjusted by Tk -2.00, still owes Tk 8.00.
        Ticket 1 (row 2): Tk -10.00

      DISPUTED TICKETS
      Bundle 42, step 10: 22 pieces claimed, but 20 reached the step.
        Ticket  Operator  Row  Pieces  Paid before  Paid now  Held
        2       B           3      12           10         0     2
        3       C           4      10            8         0     2

      WORK DONE BUT NEVER CLAIMED
      None.

      TICKETS ENTERED TWICE, COUNTED ONCE
      None.

      SHARED BUNDLES AND REPAIRS, PAID IN FULL
      Bundle 41, step 10: A 12 + C 8 of 20 pieces

      RECORDS TO CHECK
      Ticket 2 (B, row 3): it was paid to D.

      """
  })
}

test "a misspelled settle stops the run" with scenarios {
  with_tickets("{short_header},Setle\n3,C,42,10,20,,,cancel\n", () => {
    expect_stop([
      `tickets.csv, row 1: the heading "setle" resembles settle, so correct or rename it`,
    ])
  })
}

test "a Debts.csv stops the run" with scenarios {
  with_tickets(short_sheet("1,A,41,10,20,,\n"), () => {
    write_file("day/Debts.csv", "operator,owed\nA,100\n")
    expect_stop(["Debts.csv isn't read under that name, so rename it debts.csv"])
  })
}

test "a debt is deducted or the run stops, whichever capitals its file's name has" with scenarios {
  capitals = each(0..256)
  var name = ""
  for at, letter in "debtscsv".bytes {
    if at == 5 { name.push('.') }
    name.push(if ((capitals >> at) & 1) == 1 { letter.upper_ascii() } else { letter })
  }

  with_tickets(short_sheet("1,A,41,10,20,,\n"), () => {
    write_file("day/{name}", "operator,owed\nA,100\n")
    expect run_command("day --csv debts")
      == if capitals == 0 {
        CommandResult { stdout: "operator,owed\nA,95.00\n" }
      } else {
        refusal("piecework: {name} isn't read under that name, so rename it debts.csv\n")
      }
  })
}

test "other names are ignored, and so is a Debts.csv that's a folder or is beside debts.csv"
    with scenarios {
  with_tickets(short_sheet("1,A,41,10,20,,\n"), () => {
    write_file("day/debt.csv", "operator,owed\nA,100\n")
    write_file("day/DEBTS.csv/old.csv", "operator,owed\nA,100\n")
    expect run_command("day --csv debts") == CommandResult { stdout: "operator,owed\n" }

    write_file("day/Debts.csv", "operator,owed\nA,100\n")
    write_file("day/debts.csv", "operator,owed\nA,7\n")
    expect run_command("day --csv debts") == CommandResult { stdout: "operator,owed\nA,2.00\n" }
  })
}

test "an operator is one person, on whichever side of the vowel her chandrabindu is typed"
    with scenarios {
  rows = """
    1,চা\u{981}দনী,41,10,20,,
    2,চ\u{981}\u{9be}দনী,42,10,20,,
    3,অ\u{981}\u{9be}খি,43,10,12,,
    3,আ\u{981}খি,43,10,12,,
    4,গ\u{9c7}\u{981}\u{9be}সাই,43,10,8,,
    """
  with_tickets(short_sheet(rows), () => {
    write_file("day/debts.csv", "operator,owed\nচা\u{981}দনী,100\nগ\u{9cb}\u{981}সাই,1\n")
    expect run_command("day --csv pay").stdout == """
      operator,sewn,repaired,pay,held
      আ\u{981}খি,12,0,12.00,0
      গ\u{9cb}\u{981}সাই,8,0,7.00,0
      চা\u{981}দনী,40,0,30.00,0

      """
    slip = run_command("day --operator চ\u{981}\u{9be}দনী").stdout
    expect slip.starts_with("PAY SLIP FOR চা\u{981}দনী\n") and slip.ends_with("Tk 30.00\n")
  })
}

test "rejects limit later steps, and show that earlier ones were done" with scenarios {
  rows = "1,A,41,10,19,,\n2,B,41,20,19,,\n3,C,41,30,19,,"
  files = files_of(
    "41,P,20,10 20 30,15\n77,P,10,10 20 30,",
    rows,
    rejects: "41,cutting,1\n41,20,3\n77,20,2",
  )
  with_files(files, () => {
    expect run_command("day") == CommandResult {
      stdout: """
        EARNINGS
        Operator  Sewn  Repaired  Pay Tk  Held pieces  Held Tk
        A           19         0   19.00            0     0.00
        B           19         0   38.00            0     0.00
        C           16         0    6.00            3     1.13
        Total       54         0   63.00            3     1.13

        DISPUTED TICKETS
        Bundle 41, step 30: 19 pieces claimed, but 16 reached the step.
          Ticket  Operator  Row  Pieces  Paid before  Paid now  Held
          3       C           4      19            0        16     3

        WORK DONE BUT NEVER CLAIMED
        Bundle  Step  Pieces  Worth Tk  Shown by
        77      10         2      2.00  the rejects
        77      20         2      4.00  the rejects

        TICKETS ENTERED TWICE, COUNTED ONCE
        None.

        SHARED BUNDLES AND REPAIRS, PAID IN FULL
        None.

        RECORDS TO CHECK
        Bundle 41: 20 cut and 4 rejected should leave 16, but the final count is 15.

        """,
    }
  })
}

test "repairs are paid or held apart from their step" with scenarios {
  rows = """
    1,A,41,10,20,,
    2,B,41,10,4,R1,
    3,C,41,10,2,,
    4,A,41,10,3,R1,
    5,D,41,10,5,R3,
    """
  files = files_of("41,P,20,10,", rows, repairs: "R1,B,41,10,3,2.5\nR2,C,41,10,2,\nR3,D,41,10,21,0")
  with_files(files, () => {
    expect run_command("day") == CommandResult {
      stdout: """
        EARNINGS
        Operator  Sewn  Repaired  Pay Tk  Held pieces  Held Tk
        A           18         0   18.00            5    2.00+
        B            0         3    7.50            1     2.50
        C            0         0    0.00            2     2.00
        D            0         5    0.00            0     0.00
        Total       18         8   25.50            8    6.50+
        + Some held pieces match no record, so they have no rate yet.

        DISPUTED TICKETS
        Bundle 41, step 10: 22 pieces claimed, but 20 reached the step.
          Ticket  Operator  Row  Pieces  Paid before  Paid now  Held
          1       A           2      20            0        18     2
          3       C           4       2            0         0     2
          Suggestion: on ticket 3 (row 4), repair R2 would fill an authorized repair.

        Bundle 41, step 10, repair R1: 4 pieces claimed, but 3 authorized.
          Ticket  Operator  Row  Pieces  Paid before  Paid now  Held
          2       B           3       4            0         3     1

        Bundle 41, step 10, repair R1: this repair is for B, on bundle 41, step 10.
          Ticket  Operator  Row  Pieces  Paid before  Paid now  Held
          4       A           5       3            0         0     3

        WORK DONE BUT NEVER CLAIMED
        None.

        TICKETS ENTERED TWICE, COUNTED ONCE
        None.

        SHARED BUNDLES AND REPAIRS, PAID IN FULL
        Bundle 41, step 10, repair R3: D 5 of 21 pieces

        RECORDS TO CHECK
        Repair R3 authorizes 21, but only 20 reached its step.

        """,
    }
  })
}

test "a mistyped step, bundle and count each get a suggestion" with scenarios {
  rows = """
    1,A,41,10,20,,
    2,B,41,21,20,,
    2,B,41,21,20,,
    3,C,77,10,2,,
    4,D,509,10,5,,
    """
  files = files_of("41,P,20,10 20,20\n77,P,20,10,20\n503,P,5,10,\n504,P,5,10,", rows)
  with_files(files, () => {
    expect run_command("day") == CommandResult {
      stdout: """
        EARNINGS
        Operator  Sewn  Repaired  Pay Tk  Held pieces  Held Tk
        A           20         0   20.00            0     0.00
        B            0         0    0.00           20    0.00+
        C            2         0    2.00            0     0.00
        D            0         0    0.00            5    0.00+
        Total       22         0   22.00           25    0.00+
        + Some held pieces match no record, so they have no rate yet.

        DISPUTED TICKETS
        Bundle 41, step 21: the bundle doesn't need this step.
          Ticket  Operator  Row  Pieces  Paid before  Paid now  Held
          2       B           3      20            0         0    20
          Suggestion: on ticket 2 (rows 3, 4), step 20 would fill work that was done but never claimed.

        Bundle 509, step 10: there's no such bundle.
          Ticket  Operator  Row  Pieces  Paid before  Paid now  Held
          4       D           6       5            0         0     5
          Suggestion: on ticket 4 (row 6), bundle 503 or 504 would fill an unclaimed step, though nothing shows that it's done.

        WORK DONE BUT NEVER CLAIMED
        Bundle  Step  Pieces  Worth Tk  Shown by
        41      20        20     40.00  the final count
        77      10        18     18.00  the final count
        Suggestion: on ticket 3 (row 5), pieces 20 would fill work that was done but never claimed.

        TICKETS ENTERED TWICE, COUNTED ONCE
        Ticket 2 (B): row 4 repeats row 3.

        SHARED BUNDLES AND REPAIRS, PAID IN FULL
        None.

        RECORDS TO CHECK
        None.

        """,
    }
  })
}

test "upheld tickets that don't fit are listed, and still held" with scenarios {
  rows = "1,A,41,10,12,,,,,uphold\n2,B,41,10,10,,,,,uphold\n3,C,77,10,25,,,,,uphold"
  files = Files { ..files_of("41,P,20,10,\n77,P,20,10,", ""), tickets: full_sheet(rows) }
  with_files(files, () => {
    expect run_command("day") == CommandResult {
      stdout: """
        EARNINGS
        Operator  Sewn  Repaired  Pay Tk  Held pieces  Held Tk
        A           10         0   10.00            2     2.00
        B            8         0    8.00            2     2.00
        C           20         0   20.00            5     5.00
        Total       38         0   38.00            9     9.00

        DISPUTED TICKETS
        Bundle 41, step 10: 22 pieces claimed, but 20 reached the step.
          Ticket  Operator  Row  Pieces  Paid before  Paid now  Held
          1       A           2      12            0        10     2
          2       B           3      10            0         8     2
          Ticket 1 (row 2) is upheld.
          Ticket 2 (row 3) is upheld.

        Bundle 77, step 10: 25 pieces claimed, but 20 reached the step.
          Ticket  Operator  Row  Pieces  Paid before  Paid now  Held
          3       C           4      25            0        20     5
          Ticket 3 (row 4) is upheld.

        WORK DONE BUT NEVER CLAIMED
        None.

        TICKETS ENTERED TWICE, COUNTED ONCE
        None.

        SHARED BUNDLES AND REPAIRS, PAID IN FULL
        None.

        RECORDS TO CHECK
        None.

        """,
    }
  })
}

test "the payroll has one row for an operator, however her name is typed" with scenarios {
  rows = """
    1,OP10,41,30,1,,
    2,op১০,77,30,1,,
    3,op৯,41,30,1,,
    4,Rahima  Begum,41,30,2,,
    5,rahima begum,77,30,৩,,
    """
  files = files_of("41,P,20,30,\n77,P,20,30,", rows)
  with_files(files, () => {
    expect run_command("day --csv pay") == CommandResult {
      stdout: """
        operator,sewn,repaired,pay,held
        OP9,1,0,0.38,0
        OP10,2,0,0.75,0
        RAHIMA BEGUM,5,0,1.88,0

        """,
    }
  })
}

test "a spreadsheet's file is carried with a cancelled, a settled and a waiting row"
    with scenarios {
  tickets = """
    \u{feff}Settle,ticket,operator,bundle,step,pieces,repair,paid\r
    Cancel,1,a,41,10,5,,0\r
    ,01,A,41,10,5,,\r
    ,,\r
    yes,2,b,41,20,১২,,\r
    yes,3,c,900,10,5,,\r

    """
  files = Files { ..files_of("41,P,20,10 20,", ""), tickets }
  with_files(files, () => {
    expect run_command("day --csv tickets") == CommandResult {
      stdout: """
        \u{feff}Settle,ticket,operator,bundle,step,pieces,repair,paid,paid_tk,paid_to\r
        Cancel,1,a,41,10,5,,,,\r
        ,,\r
        ,2,b,41,20,১২,,12,24.00,B\r
        yes,3,c,900,10,5,,,,\r

        """,
    }
  })
}

test "someone who is only charged has a slip" with scenarios {
  rows = "1,A,41,10,20,,20,20.00,Sumi,yes\n2,B,41,20,5,,5,10.00,Sumi,cancel"
  files = Files {
    ..files_of("41,P,20,10 20,", ""),
    tickets: full_sheet(rows),
    debts: "operator,owed\nSumi,1.5\n",
  }

  with_files(files, () => {
    expect run_command("day --operator sumi") == CommandResult {
      stdout: """
        PAY SLIP FOR SUMI
        Ticket  Bundle  Step  Repair  Paid now  Held  Rate Tk  Pay Tk
        SUMI: earned Tk 0.00, owed Tk 1.50, adjusted by Tk +0.00, still owes Tk 31.50.
          Ticket 1 (row 2): Tk -20.00
          Ticket 2 (row 3): Tk -10.00, cancelled
        To pay, to the nearest poisha: Tk 0.00

        """,
    }
  })
}

test "a bad debt is refused before a ticket that changed hands" with scenarios {
  rows = "1,A,41,10,12,,10,10.00,C,"
  files = Files {
    ..files_of("41,P,20,10,", ""),
    tickets: full_sheet(rows),
    debts: "operator,owed\nA,-5\n",
  }

  with_files(files, () => {
    expect_stop([
      `debts.csv, row 2: owed is "-5", but has to be 0 or more taka, with up to 4 decimal places`,
    ])
  })
}
