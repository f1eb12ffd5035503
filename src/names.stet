// The names that people type, for themselves and for patterns, colors, sizes, yarns and dye lots.
import unicode

pub type Name = Text
  where it.char_count() <= 100 and not unicode.trim(it).is_empty(), "must have 1 to 100 characters"

// Names look alike if they have the same key. It's coarser than `unicode.name_key`, which says
// whether they're the same name, and it isn't stored, since look-alikes from before stay separate.
pub fn look_key(name: Str) -> Text {
  var key = "", is_on_i = false
  for c in unicode.nfd(unicode.words(unicode.name_key(name)).join(" ")).chars {
    if unicode.category(c) != :nonspacing_mark { is_on_i = c is 'i' | 'ı' }
    match c {
      '‘' | '’' => key.push('\'')
      'ı' => key.push('i')
      // By now İ is an i and a dot above, and any accent below comes between them.
      '\u{307}' if is_on_i => {}
      else => key.push_char(c)
    }
  }

  key
}

expect look_key(" Robin’s\u{a0} EGG") == look_key("robin's egg")
expect look_key("Kırmızı İnci") == look_key("KIRMIZI inci")
expect look_key("Robins egg") != look_key("Robin's egg") and look_key("a b") != look_key("ab")
expect look_key("Żółty") != look_key("Zółty") and look_key("í") != look_key("i")
expect look_key("iż") != look_key("iz") and look_key("a`b") != look_key("a'b")
