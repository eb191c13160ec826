import random

// Unicode's White_Space characters.
const spaces = "\t\n\u{b}\u{c}\r \u{85}\u{a0}\u{1680}\u{2000}\u{2001}\u{2002}\u{2003}\u{2004}\u{2005}\u{2006}\u{2007}\u{2008}\u{2009}\u{200a}\u{2028}\u{2029}\u{202f}\u{205f}\u{3000}"

// Characters that come along with pasted text and show nothing, such as a soft hyphen, a joiner or
// a mark of direction.
const unseen = "\u{ad}\u{200b}\u{200c}\u{200d}\u{200e}\u{200f}\u{202a}\u{202c}\u{2060}\u{2066}\u{2069}\u{fe0f}\u{feff}"

type Letter = a | b | accented_e
type Word = List<Letter> where 1 <= it.size <= 3
type Words = List<Word> where 1 <= it.size <= 3

// One of the ways to write a name that a reader can't tell apart, or only by case.
fn written(words: Words, edit rng: random.Rng) -> Text {
  var text = run_of(spaces + unseen, edit rng)
  for word in words {
    for letter in word {
      forms = forms_of(letter)
      text += forms[rng.below(forms.size)] + run_of(unseen, edit rng)
    }

    text += one_of(spaces, edit rng) + run_of(spaces + unseen, edit rng)
  }

  text
}

fn forms_of(letter: Letter) -> List<Text> {
  match letter {
    :a => ["a", "A"]
    :b => ["b", "B"]
    :accented_e => ["é", "É", "e\u{301}", "E\u{301}"]
  }
}

fn one_of(chars: Str, edit rng: random.Rng) -> Text {
  "{chars.chars.list()[rng.below(chars.char_count())]}"
}

fn run_of(chars: Str, edit rng: random.Rng) -> Text {
  var run = ""
  for _ in 0..rng.below(3) { run += one_of(chars, edit rng) }
  run
}

test "two names are the same just when they have the same words" (a: Words, b: Words, seed: u64) {
  var rng = random.new(seed)
  name = written(a, edit rng)
  expect is_same_name(name, written(a, edit rng))
  expect is_same_name(name, written(b, edit rng)) == (a == b)
}

test "a text is blank just when it has only spaces and invisible characters" (
  words: Words,
  seed: u64,
) {
  var rng = random.new(seed)
  expect looks_blank(run_of(spaces + unseen, edit rng) + run_of(spaces + unseen, edit rng))
  expect not looks_blank(written(words, edit rng))
}

// README.md gives this limit. It's a Braille cell with no dots.
expect not looks_blank("\u{2800}")

expect repeats(["Rosa", "Bo", "ROSA", "Rose", " rosa", "bo"]) == [(0, 2), (0, 4), (1, 5)]

test "every name that repeats an earlier one is found" (names: List<Words>, seed: u64) {
  var rng = random.new(seed), texts = List<Text>(), expected = List<(Int, Int)>()
  for position, words in names + names.reversed() {
    texts.push(written(words, edit rng))
    if names.find(words) is some(first) and first < position { expected.push((first, position)) }
  }

  expect repeats(texts) == expected
}
