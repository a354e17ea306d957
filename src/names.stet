// The short texts that people type to name a crew, a property or a drain.
import unicode

pub type Name = Text
  where 1 <= it.char_count() <= 200 and not unicode.trim(it).is_empty(),
    "must be 1 to 200 characters, and not blank"

// Two names that differ only in case or spacing have the same key. The tables keep keys unique,
// because a drain that was entered twice would have two histories, and hide its callbacks.
pub fn key(name: Str) -> Text { unicode.name_key(name).words().list().join(" ") }

expect key("  12  Mill\tLANE ") == "12 mill lane"
expect key("12 Mill Lane") != key("1 2 Mill Lane")
