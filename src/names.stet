// The names that people type, for themselves and for patterns, colors, sizes, yarns and dye lots.
import unicode

pub type Name = Text
  where it.char_count() <= 100 and not unicode.trim(it).is_empty(), "must have 1 to 100 characters"
