test "case and spacing don't make a second employer, even a pasted no-break space" {
  expect comparison_key(each("RED OAK", " redoak ", "Red\u{a0}Oak", "Red\tOak"))
    == comparison_key("Red Oak")
  expect comparison_key("Red Oaks") != comparison_key("Red Oak")
}

test "nor does a character that can't be seen, wherever it is" {
  unseen = each("\u{200b}", "\u{ad}", "\u{feff}", "\u{200e}", "\u{3164}", "\u{2800}", "\u{1}")
  for name in ["{unseen}Café Oak", "Café{unseen}Oak", "Cafe{unseen}\u{301} Oak{unseen}"] {
    expect comparison_key(name) == comparison_key("Café Oak")
  }
}

test "nor do wide letters, or another language's capitals" {
  (one, other) = each(
    ("ＮＥＣ", "nec"),
    ("㈱日立", "(株)日立"),
    ("TÜBİTAK", "Tübitak"),
    ("IŞIK", "Işık"),
    ("STRASSE", "Straße"),
  )
  expect comparison_key(one) == comparison_key(other)
}

test "nor does punctuation, what's typed in its place, or a trademark sign" {
  for mark in "'’‘`´ʻʼ\"“”-‐‑–—−_.,·・&!()©®™".chars {
    for name in ["{mark}O Reilly", "O{mark}Reilly", "OReilly{mark}"] {
      expect comparison_key(name) == comparison_key("O'Reilly")
    }
  }
}

// Each row has a Latin capital, and then the Greek and Cyrillic ones that are drawn like it.
const twins: List<Text> = [
  "A\u{391}\u{410}",
  "B\u{392}\u{412}",
  "C\u{421}",
  "E\u{395}\u{415}",
  "Ë\u{401}",
  "H\u{397}\u{41d}\u{4ba}",
  "I\u{399}\u{406}\u{4c0}",
  "Ï\u{3aa}\u{407}",
  "J\u{408}",
  "K\u{39a}\u{41a}",
  "M\u{39c}\u{41c}",
  "N\u{39d}",
  "O\u{39f}\u{41e}",
  "P\u{3a1}\u{420}",
  "Q\u{51a}",
  "S\u{405}",
  "T\u{3a4}\u{422}",
  "W\u{51c}",
  "X\u{3a7}\u{425}",
  "Y\u{3a5}\u{423}\u{4ae}",
  "Z\u{396}",
]

test "nor does any mix of letters that look alike, in either case" (picks: List<(u8, u8)>) {
  var latin = "", mixed = ""
  for (row, column) in picks {
    letters = twins[Int(row) % twins.size].chars.list()
    latin.push_char(letters[0])
    mixed.push_char(letters[Int(column) % letters.size])
  }

  expect comparison_key(mixed) == comparison_key(latin)
  expect comparison_key(unicode.lower(mixed)) == comparison_key(latin)
}

test "every letter that has two cases makes one employer in both" {
  for code in unicode.case_pairs() {
    name: Text = "A{Char.of(u32(code)) else panic("these are characters")}"
    expect comparison_key(unicode.upper(name)) == comparison_key(name)
    expect comparison_key(unicode.lower(name)) == comparison_key(name)
  }
}

test "names that differ in a letter, an accent, a digit or a sign are different employers" {
  names: List<Text> = [
    "Acme", "Acme Inc.", "Acmé", "Came", "Acme 2", "Acme+", "华为", "小米", "Яндекс", "🦀",
  ]
  expect Set.of(names.map(name => comparison_key(name))).size == names.size
  expect Set.of(twins.map(row => comparison_key("{row.chars.list()[1]}"))).size == twins.size
}
