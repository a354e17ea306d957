// The short texts that people type to name a crew, a property or a drain.
import unicode

pub type Name = Text
  where 1 <= it.char_count() <= 200 and not key(it).is_empty(),
    "must be 1 to 200 characters, and not blank"

// Two names that differ only in case, spacing, invisible characters or the shape of an apostrophe
// have the same key. The tables refuse a key that's in use, because a drain that was entered twice
// would have two histories, and hide its callbacks. Since keys are stored, a change to this needs a
// migration.
pub fn key(name: Str) -> Text {
  straight = name.replace("‘", "'").replace("’", "'")
  visible = unicode.split_where(straight, unicode.is_default_ignorable).join("")
  unicode.words(unicode.name_key(visible)).join(" ")
}

expect key("  12  Mill\tLANE ") == "12 mill lane"
expect key("12 Mill Lane") != key("1 2 Mill Lane")
