test "text is split into paragraphs, bullets and code" {
  expect blocks_of(" \n").is_empty()
  expect blocks_of("One\ntwo\n\nWhy:\n- a\n* é\n```sh\n- x\n\ny\n```\nEnd") == [
    :paragraph("One\ntwo"),
    :paragraph("Why:"),
    :bullets(["a", "é"]),
    :code("sh", "- x\n\ny"),
    :paragraph("End"),
  ]
  expect blocks_of("```\nunclosed") == [:code("", "unclosed")]
}

test "a link leaves out its sentence's punctuation, and isn't looked for in code" {
  expect pieces_of("(see https://a.example/é).")
    == [:words("(see "), :link("https://a.example/é"), :words(").")]
  expect pieces_of("https://a.example/Go_(game)") == [:link("https://a.example/Go_(game)")]
  expect pieces_of("`https://a.example` or `b")
    == [:code("https://a.example"), :words(" or "), :words("`b")]
}

type Token = fence | tick | bullet | newline | space | scheme | stop | letter

table spelling(token: Token) -> Str {
  :fence   => "```"
  :tick    => "`"
  :bullet  => "- "
  :newline => "\n"
  :space   => " "
  :scheme  => "https://"
  :stop    => "."
  :letter  => "é"
}

fn letters_in(text: Str) -> Int { text.split_text("é").list().size - 1 }

fn letters_shown(text: Str) -> Int {
  pieces_of(text).sum(piece => match piece {
    :words(shown) | :code(shown) | :link(shown) => letters_in(shown)
  })
}

// People endorse what they're shown, so formatting mustn't hide any of it.
test "no letter is lost, however the formatting is jumbled" (tokens: List<Token>) {
  text = tokens.map(token => Text(spelling(token))).join("")
  shown = blocks_of(text).sum(block => match block {
    :paragraph(words) => letters_shown(words)
    :bullets(items) => items.sum(item => letters_shown(item))
    :code(language, source) => letters_in(language) + letters_in(source)
    :plain(words) => letters_in(words)
  })

  expect shown == letters_in(text)
}

test "no comment has too much to draw, whatever it repeats" (tokens: [Token; 4]) {
  pattern = tokens.map(token => Text(spelling(token))).join("")
  blocks = blocks_of(pattern.repeat(5_000 / pattern.char_count()))
  expect blocks.count(block => block is :code(_, _)) <= 50
  parts = blocks.sum(block => match block {
    :paragraph(words) => pieces_of(words).size
    :bullets(items) => items.sum(item => max(1, pieces_of(item).size))
    :code(_, source) => source.lines().size
    :plain(_) => 1
  })

  expect parts <= 1_000
}

test "a long proposal that's full of code and links keeps its formatting" {
  section = "Use `tabs` here, for the reasons that are given at https://a.example/why.\n".repeat(4)
    + "- They're smaller than `spaces` are.\n".repeat(5)
    + "```sh\n"
    + "make format && make check\n".repeat(20)
    + "```\n"
  blocks = blocks_of(section.repeat(20))
  expect blocks.count(block => block is :code(_, _)) == 20
}
