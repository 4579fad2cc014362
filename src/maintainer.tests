import ./policy { usual_policy }

test "case and spacing don't make a second employer, even a pasted no-break space" {
  expect company_key(each("RED OAK", " redoak ", "Red\u{a0}Oak", "Red\tOak"))
    == company_key("Red Oak")
  expect company_key("Red Oaks") != company_key("Red Oak")
}

test "nor does a character that can't be seen, wherever it is" {
  unseen = each("\u{200b}", "\u{ad}", "\u{feff}", "\u{200e}", "\u{3164}", "\u{2800}", "\u{1}")
  for name in ["{unseen}Café Oak", "Café{unseen}Oak", "Cafe{unseen}\u{301} Oak{unseen}"] {
    expect company_key(name) == company_key("Café Oak")
  }
}

test "nor do wide letters, or another language's capitals" {
  (one, other) =
    each(("ＮＥＣ", "nec"), ("TÜBİTAK", "Tübitak"), ("IŞIK", "Işık"), ("STRASSE", "Straße"))
  expect company_key(one) == company_key(other)
}

test "every letter that has two cases makes one employer in both" {
  for code in unicode.case_pairs() {
    name: Text = "A{Char.of(u32(code)) else panic("these are characters")}"
    expect company_key(unicode.upper(name)) == company_key(name)
    expect company_key(unicode.lower(name)) == company_key(name)
  }
}

test "names that differ in a letter, an accent, a digit or a sign are different employers" {
  names: List<Text> = [
    "Acme", "Acme Inc.", "Acmé", "Came", "Acme 2", "Acme+", "华为", "小米", "Яндекс", "🦀",
  ]
  expect Set.of(names.map(name => company_key(name))).size == names.size
}

test "someone is away from the instant that their window ends" {
  ann = Maintainer { employer: :independent, last_active_at: Moment.epoch() }
  window_end = Moment.epoch() + 24h * 90
  expect ann.standing(usual_policy, window_end - 1ms) is :active
  expect ann.standing(usual_policy, window_end) is :away
}
