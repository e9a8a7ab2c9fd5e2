// Comparing text by how it looks, and refusing text that looks like nothing.
import calls
import json
import unicode

// Keys and results go by a variant's name, so two whose names look the same mustn't be mixed up.
// This is equal for such names, and empty for one that looks like nothing.
pub fn look_of(name: Str) -> Text {
  var visible = ""
  for char in name.chars {
    if char is not '\u{ad}' | '\u{200b}'..='\u{200d}' | '\u{2060}' | '\u{feff}' {
      visible.push_char(char)
    }
  }

  unicode.name_key(unicode.words(visible).join(" "))
}

// A text's type can't ask for this, or one that an earlier release saved wouldn't open.
pub fn is_visible(text: Str) -> Bool { not look_of(text).is_empty() }

pub fn check_visible(text: Str, refusal: Str, field: Str) {
  if not is_visible(text) { fail calls.invalid(refusal, field: field) }
}

// What a type's `where` says of an empty text, which is also what to say of one that looks empty. A
// `where` can't name a constant, so a constant gets the words from it, as the program is built.
pub fn refusal_of_empty<T: json.Json + Owned>() -> Text {
  _ = json.decode<T>(`""`) catch refusal { return "{refusal.reason}" }
  panic("this type takes an empty text")
}
