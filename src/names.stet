// Names of products, materials, rooms and jobs, and when two of them match.
import unicode

pub type Name = Text
  where it.char_count() <= 200, "can't be over 200 characters",
    not unicode.trim(it).is_empty(), "can't be blank"

// Materials and rooms match whatever their case and spacing, so "MDF  board" is "mdf board". The
// key of each product's material is stored, so a change to this needs a migration.
pub fn key(name: Str) -> Text { unicode.words(unicode.name_key(name)).join(" ") }

// Two names are the same if they have the same words, whatever their case and the space between
// them. The claims use this and the code doesn't, so that a slip in `key` can't change both. It
// isn't a `spec fn`, since the prover couldn't then suppose that its calls return.
pub fn wording(name: Str) -> Text { unicode.words(unicode.name_key(name)).join(" ") }
