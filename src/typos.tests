import ./samples { slips_of }

expect is_one_slip("4127", each("4172", "1427", "4128", "427", "412", "41277", "04127", "41Z7"))
expect not is_one_slip("4127", each("4127", "7124", "4238", "41", "412777", "1472", ""))
expect is_one_slip("ক12", each("খ12", "12", "1ক2"))

const alphabet: List<Text> = ["1", "2", "ক"]

// Every number of up to four characters.
fn small_numbers() -> List<Text> {
  var all: List<Text> = [""], next = 0
  while all[next].char_count() < 4 {
    stem = all[next]
    for letter in alphabet { all.push(stem + letter) }
    next += 1
  }

  all
}

test "the index finds just the numbers that a slip can make" {
  known = small_numbers()
  index = Index.of(known)
  for typed in known {
    slips = slips_of(typed, alphabet)
    expect index.near(typed)
      == known.filter(number => number != typed and slips.has(number)).sorted()
  }
}

test "a very long number takes room in proportion to its length" {
  long = "1234567890".repeat(200)
  expect forms(long).sum(form => form.size) <= 100 * long.size
}

test "the index finds every slip in a long number, and no other number" {
  size = each(62..=67)
  number = small_numbers()[1..].join("").char_list()[..size].map(char => "{char}").join("")
  slips = slips_of(number, alphabet).keys().filter(slip => slip != number)
  index = Index.of([number])
  for slip in slips { expect index.near(slip) == [number] }
  expect Index.of(slips + ["12{number}"]).near(number) == slips.sorted()
}
