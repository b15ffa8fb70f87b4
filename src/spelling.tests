import ./samples { chars_where, insertions }

// Otherwise one operator would be taken for two, whose tickets could contest each other.
test "a name has one spelling, however it was typed" {
  expect standard_spelling("রহ\u{9c7}\u{9be}") == "রহ\u{9cb}"
  expect standard_spelling("\u{a0}op-৭\u{a0}") == "OP-7"
  expect standard_spelling("০০৭") == "007"
}

fn has_control_char(text: Str) -> Bool { text.chars.any(char => char.is_unsafe_to_print()) }

test "no invisible character makes another name, wherever it is" {
  name = each("OP 7", "রহ\u{9c7}\u{9be}", "অ\u{9be}মেনা", "মাহ্মুদা", "")
  for char in chars_where(char => unicode.is_default_ignorable(char)) {
    for typed in insertions(name, char) {
      spelled = standard_spelling(typed)
      expect has_control_char(spelled) == char.is_unsafe_to_print()
      expect char.is_unsafe_to_print() or spelled == standard_spelling(name)
    }
  }
}

test "any spaces between two words are one space, and a tab or a line break there is kept" {
  spaces = chars_where(char => char.is_space())
  for first in spaces {
    for rest in spaces.map(char => "{char}") + ["", "\u{200b} "] {
      typed = "A{first}{rest}B"
      spelled = standard_spelling(typed)
      expect if has_control_char(typed) { has_control_char(spelled) } else { spelled == "A B" }
    }
  }
}

test "names that look different stay apart" {
  names = ["AB", "A B", "A-B", "অমেনা", "আমেনা", "উতপল", "উত্পল", "উৎপল", "7", "07"]
  expect Set.of(names.map(name => standard_spelling(name))).size == names.size
}

test "a chandrabindu is printed after its vowel, wherever among the vowel's parts it was typed" {
  signs = "\u{9be}\u{9bf}\u{9c0}\u{9c1}\u{9c2}\u{9c3}\u{9c4}\u{9c7}\u{9c8}\u{9cb}\u{9cc}\u{9d7}\u{9e2}\u{9e3}"
  var syllables: List<(Text, Text)> = [
    ("অ\u{9be}", "আ"),
    ("ক\u{9c7}\u{9be}", "ক\u{9cb}"),
    ("ক\u{9c7}\u{9d7}", "ক\u{9cc}"),
  ]
  for sign in signs.chars { syllables.push(("ক{sign}", "ক{sign}")) }

  (typed, printed) = each(syllables)
  parts: List<Text> = typed.char_list().map(char => "{char}")
  at = each(1..=parts.size)
  mark = each("\u{981}", "\u{200c}\u{981}\u{200d}")
  syllable = "{parts[..at].join("")}{mark}{parts[at..].join("")}"
  rest = each("", "দনী", " B", "ই")
  expect standard_spelling("{syllable}{syllable}{rest}") == "{printed}\u{981}{printed}\u{981}{rest}"
}

test "a chandrabindu stays on its own syllable" {
  name = each("ক\u{981}দা", "কদা\u{981}", "ক\u{981}ই", "ক\u{981}ং", "ক\u{981}\u{9cd}রা", "\u{981}")
  expect standard_spelling(name) == name
}
