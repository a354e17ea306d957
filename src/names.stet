// The short texts that people type to name a crew, a property or a drain.
import unicode

pub type Name = Text
  where 1 <= it.char_count() <= 200 and not key(it).is_empty(),
    "must be 1 to 200 characters, and not blank"

// Two names that differ only in case, spacing or invisible characters have the same key. The tables
// keep keys unique, because a drain that was entered twice would have two histories, and hide its
// callbacks. Since keys are stored, a change to this needs a migration.
pub fn key(name: Str) -> Text {
  visible = unicode.split_where(name, unicode.is_default_ignorable).join("")
  unicode.words(unicode.name_key(visible)).join(" ")
}

expect key("  12  Mill\tLANE ") == "12 mill lane"
expect key("12 Mill Lane") != key("1 2 Mill Lane")
