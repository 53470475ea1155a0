// Decides which spellings name the same tree. Taking two spellings for two trees could count a
// witness twice.
import unicode

const braille_blank = '\u{2800}'
const dot_above = '\u{307}'

// A tab or a line break is a control character too, but it parts words as a space does.
fn is_invisible(c: Char) -> Bool {
  unicode.is_default_ignorable(c)
    or c == braille_blank
    or (unicode.category(c) is :control | :format and not c.is_space())
}

// Whether this is a mark that decomposed text puts before a dot above, as it does a dot below.
fn sorts_before_dot(c: Char) -> Bool { unicode.nfd("{dot_above}{c}") == "{c}{dot_above}" }

// Turkish pairs I with ı and İ with i, and a name doesn't say its language, so all four are one.
// Takes text that's decomposed and in lower case.
fn with_plain_i(name: Str) -> Text {
  var plain = "", is_on_i = false
  for c in name.replace("ı", "i").chars {
    if is_on_i and c == dot_above { continue }
    plain.push_char(c)
    is_on_i = c == 'i' or (is_on_i and sorts_before_dot(c))
  }

  plain
}

// Returns the form in which names are compared. It's empty if the name is blank.
pub fn tree_key(name: Str) -> Text {
  // These go first, since one between two accents would stop nfkd from putting those in order.
  var visible = ""
  for c in name.chars {
    if not is_invisible(c) { visible.push_char(c) }
  }

  plain = with_plain_i(unicode.lower(unicode.nfkd(visible)))
  unicode.name_key(unicode.words(plain).join(" "))
}
