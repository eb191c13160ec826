// What things may be called, and which names count as blank or as the same.
import calls
import json { Json }
import unicode

// A form shows the message that follows each `where`. Stet takes only a plain string there, so each
// has to spell out its limit.
pub type PersonName = Text where is_name(it, 60), "Enter a name of up to 60 characters."
pub type DishName = Text where is_name(it, 80), "Name the dish, in up to 80 characters."
pub type IngredientName = Text where is_name(it, 40), "Name the ingredient, in up to 40 characters."

fn is_name(text: Str, max_length: Int) -> Bool {
  not unicode.trim(text).is_empty() and text.char_count() <= max_length
}

// ## Blank names

// Whether it has only spaces, and the invisible characters that don't tell names apart.
pub fn looks_blank(text: Str) -> Bool { name_key(text).is_empty() }

// The types have to take a name of invisible characters, since earlier releases saved some. So this
// refuses a new one, just as its type refuses an empty one.
pub fn check_not_blank(name: Str, named: Named, field: Str = "name") {
  claim fails == looks_blank(name)

  if looks_blank(name) { fail calls.invalid(named.refusal, field) }
}

pub table Named | refusal: Text {
  person        | refusal_of<PersonName>()
  dish          | refusal_of<DishName>()
  ingredient    | refusal_of<IngredientName>()
}

// The message after a type's `where`, which only a failed read gives. This runs at build time.
fn refusal_of<Name: Json + Owned>() -> Text {
  _ = json.decode<Name>(`""`) catch refusal { return "{refusal.reason}" }
  panic("no name is empty")
}

// ## The same name

// Whether a reader would take these for the same name, as with "Rosa" and " rosa".
pub fn is_same_name(a: Str, b: Str) -> Bool {
  claim if a == b { result }

  name_key(a) == name_key(b)
}

// For each name that's the same as an earlier one, the position of the first such, and its own.
pub fn repeats(names: [Text]) -> List<(Int, Int)> {
  var firsts = Map<Text, Int>(), found = List<(Int, Int)>()
  for position, name in names {
    first = copy firsts.get_or_insert(name_key(name), position)
    if first != position { found.push((first, position)) }
  }

  found
}

// A reader can't tell one run of spaces from another, or see such things as a soft hyphen.
fn name_key(name: Str) -> Text {
  var visible = ""
  for char in name.chars {
    if not unicode.is_default_ignorable(char) { visible.push_char(char) }
  }

  unicode.name_key(unicode.words(visible).join(" "))
}

expect is_same_name("Crème fraîche", " CRÈME  FRAÎCHE")
expect not is_same_name("Rosa", "Rose")
expect PersonName.of(each("", " ", "\u{a0}", "x".repeat(61))) is none
