// Finds the numbers that a typed one may have been meant for.

// Whether one character is wrong, extra or missing, or two neighbors are swapped.
pub fn is_one_slip(typed: Str, meant: Str) -> Bool {
  a = typed.char_list()
  b = meant.char_list()
  var at = 0
  while at < a.size and at < b.size and a[at] == b[at] { at += 1 }

  if a.size == b.size + 1 { return a[at + 1..] == b[at..] }
  if b.size == a.size + 1 { return a[at..] == b[at + 1..] }
  if a.size != b.size or at == a.size { return false }

  a[at + 1..] == b[at + 1..]
    or (a[at] == b[at + 1] and a[at + 1] == b[at] and a[at + 2..] == b[at + 2..])
}

// Saves comparing a typed number with every known one. Two numbers that are one slip apart become
// the same when at most one character is dropped from each, so each is filed under those forms.
pub type Index { by_form: Map<Text, List<Text>> }

pub fn Index.of(known: [Text]) -> Index {
  var by_form = Map<Text, List<Text>>()
  for number in known {
    for form in forms(number) { by_form.get_or_insert(form, []).push(number) }
  }

  Index { by_form }
}

// Returns the known numbers that are one slip from `typed`, sorted.
pub fn Index.near(self, typed: Str) -> List<Text> {
  var found = List<Text>()
  for form in forms(typed) {
    candidates = @by_form.get(form) else continue
    found.append(candidates.filter(number => is_one_slip(typed, number)))
  }

  found.sort()
  found.dedup()
  found
}

// Two numbers that are one slip apart share a form even if only their ends are kept.
const max_form_chars = 64

fn forms(number: Str) -> List<Text> {
  // However long a number is, it takes room in proportion to its length.
  claim result.size <= 100
  claim every form in result { form.size <= number.size }

  chars = number.char_list()
  ending = chars.last_items(max_form_chars)
  start = number.size - ending.sum(char => char.utf8_size())
  var all: List<Text> = [number[start..]], at = start
  for char in ending {
    all.push(number[start..at] + number[at + char.utf8_size()..])
    at += char.utf8_size()
  }

  all
}
