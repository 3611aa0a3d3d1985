// Which spellings count as one value. Each value is put in a standard form on its way in, so the
// rest of the package only ever compares values exactly.

import ./pairs { Pair }

// Not `trim`'s set, which would forgive line breaks too.
const outer_spaces = ascii_set(" \t")

// A loose comparison ignores the case of A to Z, and spaces or tabs at either end.
pub type Comparison = exact | loose

// The form that all of a value's spellings share in a loose comparison.
pub fn clean(value: Text) -> Text {
  claim result == Comparison.loose.form_of(value)

  value.trim_chars(outer_spaces).lower_ascii()
}

// A query's rows as they were given, and in the form that's compared. `first_rows` has the first
// row of each cleaned key. An exact comparison has no `cleaned`, so that it copies nothing.
pub type Spellings<K: Key + Copy> {
  pub readonly given: [K],
  cleaned: List<K>?,
  first_rows: Map<K, Size>,
}
  claim if @cleaned is some(rows) {
    rows.size == @given.size and every key: K { @first_rows.get(key) == rows.find(key) }
  }

pub fn Comparison.spellings(self, values: [Text]) -> Spellings<Text> {
  claim result.given == values and result.forms() == @forms_of(values)

  Spellings<Text>.of(values, self, value => clean(value))
}

pub fn Comparison.pair_spellings(self, values: [Pair]) -> Spellings<Pair> {
  claim result.given == values and result.forms() == @pair_forms_of(values)

  Spellings<Pair>.of(values, self, pair => (clean(pair.0), clean(pair.1)))
}

fn Spellings.of<K: Key + Copy>(
  given: [K],
  comparison: Comparison,
  clean_key: fn(K) -> K,
) -> Spellings<K> {
  if comparison is :exact { return Spellings { given, cleaned: none, first_rows: Map() } }

  cleaned = given.map(clean_key)
  var first_rows = Map<K, Size>()
  for row, key in cleaned { _ = first_rows.get_or_insert(key, row) }

  Spellings { given, cleaned, first_rows }
}

pub fn Spellings.forms(self) -> [K] {
  if @cleaned is some(rows) { rows } else { @given }
}

// Turns each of these forms back into the first spelling that it was given in.
internal fn Spellings.as_given(self, take keys: List<K>) -> List<K> {
  proved require every key in keys { @forms().has(key) }
  claim result == (old keys).map(key => first_spelling(key, @given, @forms()))

  if @cleaned is none { return keys }
  keys.map(key => @given[@first_rows[key]])
}

// The claims are written in these terms.

pub spec fn Comparison.form_of(self, value: Text) -> Text {
  match self {
    :exact => value
    :loose => value.trim_chars(outer_spaces).lower_ascii()
  }
}

pub spec fn Comparison.forms_of(self, values: [Text]) -> [Text] {
  values.map(value => @form_of(value))
}

pub spec fn Comparison.pair_forms_of(self, values: [Pair]) -> [Pair] {
  values.map(pair => (@form_of(pair.0), @form_of(pair.1)))
}

// `forms` has the form of each of the given rows.
pub spec fn first_spelling<K: Exact>(key: K, given: [K], forms: [K]) -> K {
  if forms.find(key) is some(row) and row < given.size { given[row] } else { key }
}

// Two values have one form just if they match by the rule in NOTES.md. That's stated below, byte by
// byte, and shares nothing with the code that cleans them.
pub proof fn only_case_and_outer_spaces_are_forgiven(a: Text, b: Text) {
  spec is_one_value = Comparison.loose.form_of(a) == Comparison.loose.form_of(b)

  claim every in_a: Size, in_b: Size, size: Size {
    if line_up(a, b, in_a, in_b, size) { is_one_value }
  }

  claim if is_one_value {
    any in_a: Size, in_b: Size, size: Size { line_up(a, b, in_a, in_b, size) }
  } by {
    form_is_the_middle(a)
    form_is_the_middle(b)

    // The parts that line up are those that trimming leaves.
    prove line_up(a, b, start_of(a), start_of(b), Comparison.loose.form_of(a).size)
  }
}

// Whether `size` bytes from these two places differ only in case, and all the rest are spaces or
// tabs.
spec fn line_up(a: [u8], b: [u8], in_a: Int, in_b: Int, size: Int) -> Bool {
  is_padded(a, in_a, size)
    and is_padded(b, in_b, size)
    and every at in 0..size { equal_but_for_case(a[in_a + at], b[in_b + at]) }
}

spec fn is_padded(bytes: [u8], start: Int, size: Int) -> Bool {
  0 <= start <= start + size <= bytes.size
    and every at, byte in bytes { start <= at < start + size or byte is ' ' | '\t' }
}

spec fn equal_but_for_case(a: u8, b: u8) -> Bool {
  a == b or (a is 'A'..='Z' and a - 'A' == b - 'a') or (b is 'A'..='Z' and b - 'A' == a - 'a')
}

spec fn start_of(bytes: [u8]) -> Int { bytes.trim_end_chars(outer_spaces).skip(0, outer_spaces) }

proof fn form_is_the_middle(value: Text) {
  spec form = Comparison.loose.form_of(value)
  spec start = start_of(value)
  claim is_padded(value, start, form.size)
  claim every at in 0..form.size { form[at] == value[start + at].lower_ascii() }
  claim if form.size > 0 {
    value[start] is not ' ' | '\t' and value[start + form.size - 1] is not ' ' | '\t'
  }
}
