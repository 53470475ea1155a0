test "a tree's name is the same in any case, and however its accents were typed" {
  (first, second) = each(
    ("ΔΡΥΣ-1", "δρυσ-1"),
    ("ΔΡΥΣ-1", "δρυς-1"),
    ("STRASSE-1", "Straße-1"),
    ("CHÊNE-1", "che\u{302}ne-1"),
    ("\u{a0}oak-1\u{3000}", "oak-1"),
  )
  expect tree_key(first) == tree_key(second)
}

fn chars_where(is_wanted: fn(Char) -> Bool) -> List<Char> {
  var found = List<Char>()
  for code in 0..0x110000 {
    if Char.of(u32(code)) is some(c) and is_wanted(c) { found.push(c) }
  }

  found
}

test "no letter makes another tree by its case, in any language" {
  for letter in chars_where(c => unicode.is_upper(c) or unicode.is_lower(c)) {
    name = "oak-{letter}1"
    expect tree_key(unicode.upper(name)) == tree_key(name)
    expect tree_key(unicode.lower(name)) == tree_key(name)
  }

  // Unicode's default rules leave out this pair, which Turkish has.
  expect tree_key("İZMİR-1") == tree_key("izmir-1")
}

test "no character that can't be seen makes another tree, or names one" {
  unseen = chars_where(c => {
    unicode.is_default_ignorable(c) or unicode.category(c).label is "Cc" | "Cf" or Int(c) == 0x2800
  })

  for mark in unseen.filter(c => not c.is_space()) {
    expect tree_key("{mark} che{mark}\u{302}ne {mark} 1{mark}") == tree_key("chêne 1")
    expect tree_key("{mark}") == ""

    // Nor does one that keeps accents apart, so that they can't be put in their usual order.
    for name in ["I\u{307}|\u{323}", "I|\u{323}|\u{307}", "α\u{345}|\u{301}"] {
      expect tree_key(name.replace("|", "{mark}")) == tree_key(name.replace("|", ""))
    }
  }
}

test "every kind of i is one letter, whatever accents it has" {
  letter = each("İ", "I", "ı", "i\u{307}")
  for mark in chars_where(c => unicode.category(c).label.starts_with("M")) {
    for accents in ["{mark}", "{mark}\u{323}", "\u{328}{mark}"] {
      expect tree_key("p{letter}{accents}ne") == tree_key("pi{accents}ne")
    }
  }
}

test "no kind or number of spaces makes another tree" {
  for space in chars_where(c => c.is_space()) {
    expect tree_key("{space}oak{space}{space}1{space}") == tree_key("oak 1")
  }
}

test "no other form of a character, such as a full-width one, makes another tree" {
  for letter in chars_where(c => unicode.is_printable(c)) {
    name = "oak-{letter}1"
    plain = unicode.nfkc(name)
    if plain != name { expect tree_key(plain) == tree_key(name) }
  }
}

test "names that differ in more than that are different trees" {
  (first, second) = each(
    ("oak-1", "oak-2"),
    ("oak-1", "oak-10"),
    ("chêne-1", "chene-1"),
    ("oak 1 1", "oak 11"),
    ("İ\u{323}-1", "i-1"),
    ("iż-1", "iz-1"),
    ("í\u{307}-1", "í-1"),
  )
  expect tree_key(first) != tree_key(second)
}
