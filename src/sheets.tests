import ./samples { chars_where, insertions }

fn rates(text: Str) -> List<Text> {
  var rows = List<Text>()
  each_row(
    :rates,
    text,
    row => rows.push("{row.number()} {row.id("style")} {row.taka("rate")}"),
  ) catch e {
    return e.messages
  }

  rows
}

fn rejected(cell: Str) -> Int? {
  var pieces: Int? = none
  each_row(:rejects, "bundle,after,pieces\n1,1,{cell}", row => {
    pieces = row.pieces("pieces")
  }) catch _ {
    return none
  }

  pieces
}

test "a spreadsheet's export is read" {
  expect rates(
    "\u{feff}Rate , Note,STEP,Style\r\n1.5,\"a, b\",10, polo \r\n,,,\r\n\r\n0,,20,Tee\r\n"
  ) == ["2 POLO 1.5000", "5 TEE 0.0000"]
}

test "Bengali digits are the same as Western ones" {
  expect rates("style,step,rate\nপোলো-২,১০,০.৩৭৫") == ["2 পোলো-2 0.3750"]
  expect rejected("২০") == 20
}

test "every bad row is reported" {
  expect rates("style,step,rate\n,10,1\nA,10,-1\nA,10,1\nA,10,0.12345\nA\u{1b}B,10,1\nA,10") == [
    "row 2: style is blank",
    `row 3: rate is "-1", but has to be 0 or more taka, with up to 4 decimal places`,
    `row 5: rate is "0.12345", but has to be 0 or more taka, with up to 4 decimal places`,
    "row 6: style has a control character",
    "row 7: it has 2 cells, but the header has 3",
  ]
}

test "a misplaced quote ends the list, since the rows after it can't be told apart" {
  expect rates("style,step,rate\n,10,1\nA\"B,10,1\n,10,1")
    == ["row 2: style is blank", "line 3: {csv.ErrorKind.bare_quote.message()}"]
}

test "every column has to be there, once" {
  expect rates("\nstyle,step,rate,Rate") == ["row 2: there's more than one column named rate"]
  expect rates("style,step,rat\nA,10,1") == ["row 1: there's no column named rate"]
  expect rates("").size == 3
}

test "pieces are whole numbers in range" {
  expect rejected("999999999") == 999_999_999
  expect rejected(each("", "0", "-1", "1.5", "2O", "1000000000", "99999999999999999999")) is none
}

// Returns none if the cell is refused.
fn name_in(cell: Str) -> Text? {
  var name: Text? = none
  quoted = "\"{cell.replace("\"", "\"\"")}\""
  each_row(:rates, "step,rate,style\n10,1,{quoted}", row => { name = row.id("style") }) catch _ {
    return none
  }

  name
}

// spelling.tests has the rules for that spelling.
fn expect_read_as_spelled(cell: Str) {
  spelled = standard_spelling(cell)
  is_refused = spelled.is_empty() or spelled.chars.any(char => char.is_unsafe_to_print())
  expect name_in(cell) == if is_refused { none } else { some(spelled) }
}

test "a cell is read in its standard spelling, unless that's blank or has a control character" (
  cell: Text,
) {
  expect_read_as_spelled(cell)
}

test "a cell is read that way with any space or invisible character in it" {
  name = each("OP 7", "রহ\u{9c7}\u{9be}", "অ\u{981}\u{9be}খি", "উত্পল", "")
  for char in chars_where(char => char.is_space() or unicode.is_default_ignorable(char)) {
    for typed in insertions(name, char) { expect_read_as_spelled(typed) }
  }
}

test "a row with too few cells doesn't hide the bad rows below it" {
  expect rates("style,step,rate\nA,10\n,10,1\nA,10,1,5") == [
    "row 2: it has 2 cells, but the header has 3",
    "row 3: style is blank",
    "row 4: it has 4 cells, but the header has 3",
  ]
}

test "blank rows and other columns are ignored, whatever their shape" {
  text = each("style,step,rate\n \nA,10,1\n,", "note,style,step,rate,Note\n\n,A,10,1,")
  expect rates(text) == ["3 A 1.0000"]
}

type Shape = good | bad_cell | too_short | too_long | empty | spaces | commas
type FewColumns = Int where 0 <= it <= 3

test "each row is read, skipped or listed, whatever the other rows and columns are" (
  shapes: List<Shape>,
  notes: FewColumns,
) {
  start = "note,".repeat(notes)
  var text = "{start}style,step,rate", good_rows = List<Int>(), bad_rows = List<Text>()
  for at, shape in shapes {
    text.add(match shape {
      :good => "\n{start}A,10,1"
      :bad_cell => "\n{start},10,1"
      :too_short => "\n{start}A,10"
      :too_long => "\n{start}A,10,1,"
      :empty => "\n"
      :spaces => "\n  "
      :commas => "\n{",".repeat(at % 7)}"
    })

    if shape is :good { good_rows.push(at + 2) }
    if shape is :bad_cell | :too_short | :too_long { bad_rows.push("row {at + 2}") }
  }

  var read_rows = List<Int>(), listed = List<Text>()
  each_row(:rates, text, row => {
    if row.id("style") == "A" and row.taka("rate") == 1 { read_rows.push(row.number()) }
  }) catch e {
    listed = e.messages.map(message => Text(message.cut(':').0))
  }

  expect read_rows == good_rows and listed == bad_rows
}

test "wherever two stray quotes are, the file is refused or each of its lines is a row" {
  sheet = each(Sheet.all)
  ending = each("\n", "\r\n")
  header: List<Text> = "note {sheet.columns} remark".words().map(name => Text(name))
  cells = header + List<Text>.filled(3 * header.size, "1")
  for close in 0..cells.size {
    for open in 0..=close {
      // If the header takes in every row and gains columns, no row is left to show it. README.md
      // gives that limit.
      is_wider_header = open < header.size and close % header.size < open
      if is_wider_header and close >= cells.size - header.size { continue }

      var typed = copy cells, rows = 0
      typed[open] = "\"{typed[open]}"
      typed[close].add("\"")
      text = typed.chunks(header.size).map(row => row.join(",")).join(ending)
      each_row(sheet, text, _ => { rows += 1 }) catch _ { continue }
      expect rows == 3
    }
  }
}

test "a note is refused just if it has a line break and as many commas as the header" {
  line_break = each("", "\n", "\r\n", "\r")
  commas = each(0..=4)
  note = "\"torn{",".repeat(commas)}{line_break}wet\""
  (text, row) =
    each(("style,step,rate,{note}\nA,10,1,", 1), ("style,step,rate,note\nA,10,1,{note}", 2))
  is_refused = not line_break.is_empty() and commas >= 3
  expect rates(text) == [if is_refused { "row {row}: {joined_rows}" } else { "2 A 1.0000" }]
}

test "joined rows are listed among the other bad rows, whatever else is wrong with them" {
  expect rates("style,step,rate\n\"A,10,1\nB,10\",1\n,10,1\n\"A,10,1\nB\",10,1")
    == ["row 2: {joined_rows}", "row 3: style is blank", "row 4: {joined_rows}"]
}

test "no invisible character hides a column, or lets it be there twice" {
  sheet = each(Sheet.all)
  columns = "{sheet.columns} {sheet.optional_columns}".words().map(name => Text(name))
  for char in chars_where(char => unicode.is_default_ignorable(char)) {
    headings =
      columns.map(name => " {name} ".char_list().map(part => "{char}{part}{char}").join(""))
    header = headings.join(",")
    var found = List<Text>()
    each_row(sheet, "{header}\n{columns.join(",")}", row => {
      found = columns.map(name => row.id(name).lower_ascii())
    })

    expect found == columns
    doubled = columns[Int(char) % columns.size]
    expect each_row(sheet, "{header},{doubled}", _ => {}) fails BadSheet { .. }
  }
}
