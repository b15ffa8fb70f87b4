fn rates(text: Str) -> List<Text> {
  var rows = List<Text>()
  each_row(
    :rates,
    text,
    row => rows.push("{row.number()} {row.id("style")} {row.rate("rate")}"),
  ) catch e {
    return e.messages
  }

  rows
}

fn rejected(cell: Str) -> Int? {
  var pieces: Int? = none
  each_row(:rejects, "bundle,after,pieces\n1,1,{cell}", row => {
    pieces = row.pieces("pieces")
  }) catch _ {
    return none
  }

  pieces
}

test "a spreadsheet's export is read" {
  expect rates(
    "\u{feff}Rate , Note,STEP,Style\r\n1.5,\"a, b\",10, polo \r\n,,,\r\n\r\n0,,20,Tee\r\n"
  ) == ["2 POLO 1.5000", "5 TEE 0.0000"]
}

test "Bengali digits are the same as Western ones" {
  expect rates("style,step,rate\nপোলো-২,১০,০.৩৭৫") == ["2 পোলো-2 0.3750"]
  expect rejected("২০") == 20
}

test "every bad row is reported" {
  expect rates("style,step,rate\n,10,1\nA,10,-1\nA,10,1\nA,10,0.12345\nA\u{1b}B,10,1\nA,10") == [
    "row 2: style is blank",
    `row 3: rate is "-1", but has to be 0 or more taka, with up to 4 decimal places`,
    `row 5: rate is "0.12345", but has to be 0 or more taka, with up to 4 decimal places`,
    "row 6: style has a control character",
    "line 7: {csv.ErrorKind.wrong_cell_count.message()}",
  ]
}

test "every column has to be there" {
  expect rates("style,step,rat\nA,10,1") == ["row 1: there's no column named rate"]
  expect rates("").size == 3
}

test "pieces are whole numbers in range" {
  expect rejected("999999999") == 999_999_999
  expect rejected(each("", "0", "-1", "1.5", "2O", "1000000000", "99999999999999999999")) is none
}

// Otherwise one operator would be taken for two, whose tickets could contest each other.
test "a name has one spelling, however it was typed" {
  expect standard_spelling("রহ\u{9c7}\u{9be}") == "রহ\u{9cb}"
  expect standard_spelling("\u{a0}op-৭\u{a0}") == "OP-7"
  expect standard_spelling("০০৭") == "007"
}
