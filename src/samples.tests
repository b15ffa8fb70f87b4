// Small records and tickets for the tests of several modules.
import ./bundles { Bundle }
import ./input { Files }
import ./payday { Payday }
import ./records { Records }
import ./tickets { Pieces, Ticket }

// A bundle that needs steps 10, 20 and 30, which pay Tk 1, 2 and 0.375 a piece.
pub fn bundle(number: Str, cut: Pieces, final_count: Pieces? = none) -> Bundle {
  Bundle.new(number, cut, [("10", 1), ("20", 2), ("30", 0.375)], final_count)
}

pub fn records_of(bundles: [Bundle]) -> Records {
  Records { bundles: Map.of(bundles, each => (each.number, each)) }
}

pub fn ticket(number: Int, operator: Str, bundle_number: Str, step: Str, pieces: Pieces) -> Ticket {
  Ticket { row: number + 1, number: "{number}", operator, bundle: bundle_number, step, pieces }
}

// The columns that tickets.csv has to have, and all that it may have.
pub const short_header = "ticket,operator,bundle,step,pieces,repair,paid"
pub const full_header = "{short_header},paid_tk,paid_to,settle"

// All of a tickets.csv that has these rows under one of those headers.
pub fn short_sheet(rows: Str) -> Text { "{short_header}\n{rows}" }

pub fn full_sheet(rows: Str) -> Text { "{full_header}\n{rows}" }

// Files with these rows, and with the rates of `bundle` above under style P.
pub fn files_of(bundles: Str, tickets: Str, rejects: Str = "", repairs: Str = "") -> Files {
  Files {
    rates: "style,step,rate\nP,10,1\nP,20,2\nP,30,0.375",
    bundles: "bundle,style,pieces,steps,final\n{bundles}",
    rejects: "bundle,after,pieces\n{rejects}",
    repairs: "repair,operator,bundle,step,pieces,rate\n{repairs}",
    tickets: short_sheet(tickets),
  }
}

pub fn payday_of(bundles: Str, tickets: Str, rejects: Str = "", repairs: Str = "") -> Payday {
  Payday.of(files_of(bundles, tickets, rejects, repairs))
}

// Files with two POLO bundles and a large TEE one. `typed` is all of tickets.csv.
pub fn two_style_files(typed: Str, repairs: Str = "") -> Files {
  Files {
    ..files_of("41,POLO,20,10 20,\n55,POLO,20,10 20,\n68,TEE,1001,10,", "", repairs: repairs),
    rates: "style,step,rate\nPOLO,10,1\nPOLO,20,2\nTEE,10,1.125",
    tickets: typed,
  }
}

pub fn two_style_payday(typed: Str, repairs: Str = "") -> Payday {
  Payday.of(two_style_files(typed, repairs))
}

// Makes each slip in turn.
pub fn slips_of(number: Str, alphabet: [Text]) -> Set<Text> {
  parts: List<Text> = number.char_list().map(char => "{char}")
  var slips = Set<Text>()
  for at in 0..=parts.size {
    before = parts[..at].join("")
    for letter in alphabet { slips.add(before + letter + parts[at..].join("")) }
    if at == parts.size { break }

    after = parts[at + 1..].join("")
    slips.add(before + after)
    for letter in alphabet { slips.add(before + letter + after) }
    if at + 1 < parts.size {
      slips.add(before + parts[at + 1] + parts[at] + parts[at + 2..].join(""))
    }
  }

  slips
}

pub fn chars_where(is_wanted: fn(Char) -> Bool) -> List<Char> {
  var found = List<Char>()
  for code in 0..=0x10ffff {
    if Char.of(u32(code)) is some(char) and is_wanted(char) { found.push(char) }
  }

  found
}

// Puts the character at each place in the text in turn.
pub fn insertions(text: Str, char: Char) -> List<Text> {
  parts: List<Text> = text.char_list().map(part => "{part}")
  List.filled_by(parts.size + 1, at => "{parts[..at].join("")}{char}{parts[at..].join("")}")
}

// The lines of a printed table, with one space between their cells.
pub fn squeezed(text: Str) -> List<Text> { text.lines().map(line => line.words().list().join(" ")) }
