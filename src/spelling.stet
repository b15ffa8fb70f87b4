// Decides which ways of typing a name or a number are the same.
import unicode

// Gives text one spelling, whichever case, digits, spaces and invisible characters it was typed
// with.
pub fn standard_spelling(raw: Str) -> Text {
  typed = unicode.trim(raw)
  if typed.is_ascii() and not typed.contains("  ") { return typed.upper_ascii() }

  // Keyboards type each of these two Bengali letters in two ways, and NFC doesn't join them. The
  // first way ends in an invisible character, so it has to be found before those are dropped. The
  // second has to be found after any chandrabindu has been moved out of it.
  visible = plain_chars(typed.replace("ত\u{9cd}\u{200d}", "ৎ"))
  plain = chandrabindu_after_vowel(visible).replace("অ\u{9be}", "আ")
  unicode.nfc(unicode.upper(unicode.trim(plain)))
}

const chandrabindu: Char = '\u{981}'

// Moves each chandrabindu past any vowel signs that follow it, which NFC doesn't do.
fn chandrabindu_after_vowel(take typed: Text) -> Text {
  if not typed.chars.any(char => char == chandrabindu) { return typed }

  var text = "", waiting = ""
  for char in typed.chars {
    if char == chandrabindu {
      waiting.push_char(char)
      continue
    }

    if not is_vowel_sign(char) { text.add(replace(edit waiting, "")) }
    text.push_char(char)
  }

  text + waiting
}

// U+09D7 is the second part of the sign for ঔ.
fn is_vowel_sign(char: Char) -> Bool {
  char is '\u{9be}'..='\u{9c4}' | '\u{9c7}' | '\u{9c8}' | '\u{9cb}' | '\u{9cc}' | '\u{9d7}'
    | '\u{9e2}' | '\u{9e3}'
}

// Makes digits Western and each run of spaces one space, and drops what can't be seen.
fn plain_chars(typed: Str) -> Text {
  var text = ""
  for char in typed.chars {
    if char.is_unsafe_to_print() {
      text.push_char(char)  // These are kept, so that a caller can refuse them.
    } else if unicode.digit_value(char) is some(digit) {
      text.add_int(digit)
    } else if char.is_space() {
      if not text.ends_with(" ") { text.push(' ') }
    } else if not unicode.is_default_ignorable(char) {
      text.push_char(char)
    }
  }

  text
}
