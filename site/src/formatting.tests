test "text is split into paragraphs, bullets and code" {
  expect blocks_of(" \n").is_empty()
  expect blocks_of("One\ntwo\n\nWhy:\n- a\n* é\n```sh\n- x\n\ny\n```\nEnd") == [
    :paragraph("One\ntwo"),
    :paragraph("Why:"),
    :bullets(["a", "é"]),
    :code("sh", "- x\n\ny"),
    :paragraph("End"),
  ]
  expect blocks_of("```\nunclosed") == [:code("", "unclosed")]
}

test "a link leaves out its sentence's punctuation, and isn't looked for in code" {
  expect pieces_of("(see https://a.example/é).")
    == [:words("(see "), :link("https://a.example/é"), :words(").")]
  expect pieces_of("https://a.example/Go_(game)") == [:link("https://a.example/Go_(game)")]
  expect pieces_of("`https://a.example` or `b")
    == [:code("https://a.example"), :words(" or "), :words("`b")]
}

test "a heading has up to six hashes and a space, and ends a paragraph" {
  expect blocks_of("One\n## Why\ntwo\n###### é ")
    == [:paragraph("One"), :heading(2, "Why"), :paragraph("two"), :heading(6, "é")]
  line = each("#12 is older", "####### Seven", "## ", " Why", "C# is fine")
  expect blocks_of(line) == [:paragraph(line)]
}

test "bold and a link's label can hold each other, and code" {
  expect pieces_of("It's **slow**.") == [:words("It's "), :bold([:words("slow")]), :words(".")]
  expect pieces_of("**[`a[0]`](HTTP://a.example/Go_(game))**")
    == [:bold([:labeled_link([:code("a[0]")], "HTTP://a.example/Go_(game)")])]
  expect pieces_of("[**https://a.example**](https://b.example)")
    == [:labeled_link([:bold([:words("https://a.example")])], "https://b.example")]
}

test "stars that aren't around words, or are in code, aren't bold" {
  text = each("2 ** 3 ** 4", "**args and **more", "****", "**open")
  expect pieces_of(text) == [:words(text)]
  expect pieces_of("`**a**`") == [:code("**a**")]
}

test "only an http or https address makes a link, and any other is shown as typed" {
  address = each(
    "javascript:alert(1)",
    "javascript://a.example/%0Aalert(1)",
    "data:text/html,hi",
    "mailto:ann@a.example",
    "/people",
    "//a.example",
    "https",
    "http://",
    "http://a.example@b.example",
  )
  expect pieces_of("[x]({address})") == [:words("[x]({address})")]
}

test "an address with a space takes no label, and its first word is a bare address" {
  expect pieces_of("[x](http://a.example/ and more)")
    == [:words("[x]("), :link("http://a.example/"), :words(" and more)")]
}

test "a bare address ends with the bold that it's in" {
  expect pieces_of("**http://a.example/b**") == [:bold([:link("http://a.example/b")])]
}

type Token =
  | fence
  | tick
  | bullet
  | newline
  | space
  | scheme
  | stop
  | letter
  | hash
  | stars
  | bracket
  | target
  | parenthesis

table spelling(token: Token) -> Str {
  :fence       => "```"
  :tick        => "`"
  :bullet      => "- "
  :newline     => "\n"
  :space       => " "
  :scheme      => "https://"
  :stop        => "."
  :letter      => "é"
  :hash        => "# "
  :stars       => "**"
  :bracket     => "["
  :target      => "](http://a.example/"
  :parenthesis => ")"
}

fn spelled(tokens: [Token]) -> Text { tokens.map(token => Text(spelling(token))).join("") }

fn letters_in(text: Str) -> Int { text.split_text("é").list().size - 1 }

fn letters_shown(text: Str) -> Int { letters_of(pieces_of(text)) }

// A link's address is shown as its tooltip.
fn letters_of(pieces: [Piece]) -> Int {
  pieces.sum(piece => match piece {
    :words(shown) | :code(shown) | :link(shown) => letters_in(shown)
    :bold(inner) => letters_of(inner)
    :labeled_link(label, address) => letters_of(label) + letters_in(address)
  })
}

// People endorse what they're shown, so formatting mustn't hide any of it.
test "no letter is lost, however the formatting is jumbled" (tokens: List<Token>) {
  text = spelled(tokens)
  shown = blocks_of(text).sum(block => match block {
    :heading(_, words) | :paragraph(words) => letters_shown(words)
    :bullets(items) => items.sum(item => letters_shown(item))
    :code(language, source) => letters_in(language) + letters_in(source)
    :plain(words) => letters_in(words)
  })

  expect shown == letters_in(text)
}

type Indent = Int where 0 <= it <= 9

// Each line of the code is typed behind the block's indent, or if it starts with a letter, perhaps
// behind less.
test "code is shown as it was written, however it's indented and whatever comes before it" (
  code: List<(List<Token>, Indent)>,
  opening: Indent,
  closing: Indent,
) {
  var lines = List<Text>(), typed = List<Text>()
  for (tokens, missing) in code {
    line = spelled(tokens).replace("\n", "\t")
    if line.trim() == "```" { continue }
    indent = if line.starts_with("é") { max(0, opening - missing) } else { opening }
    lines.push(line)
    typed.push(" ".repeat(indent) + line + "\n")
  }

  before = each("", "Words\n", "- An item\n", "# A heading\n", "```one``` line\n")
  block = " ".repeat(opening) + "```sh\n" + typed.join("") + " ".repeat(closing) + "```\n"
  expect split_into_blocks("{before}{block}End")
    == split_into_blocks(before) + [:code("sh", lines.join("\n")), :paragraph("End")]
}

test "no other line opens a block" (indent: Indent, one: List<Token>, other: List<Token>) {
  (start, end) = (spelled(one).replace("\n", " "), spelled(other).replace("\n", " "))
  line = " ".repeat(indent) + each("```{start}`{end}", "é{start}```{end}", "\t```{end}", "``é{end}")
  expect not split_into_blocks("{line}\nEnd").any(block => block is :code(_, _))
}

// What an address can have, even at its end.
const path_parts: [Str] = [
  "a",
  "é",
  "/",
  "?next=https://b.example/",
  "/http://b.example",
  "_(game)",
  "[0]",
  "\{id}",
  "（注）",
  "((a)b)",
  ")a",
  "'s",
  "’s",
  ".html",
  ",b",
  "**b**",
  "[x](https://b.example)",
]

// What a sentence can put after one.
const closing_marks: [Str] = [
  ".", ",", ";", ":", "!", "?", "'", "‘", "’", "“", "”", ")", "]", "}", "）",
]

fn drawn(choices: [Str], picks: [u8]) -> Text {
  picks.map(pick => Text(choices[Int(pick) % choices.size])).join("")
}

test "a bare address is one link, whatever it holds and whatever is around it" (
  path: List<u8>,
  marks: List<u8>,
) {
  address: Text = each("https", "http", "HTTPS") + "://a.example/" + drawn(path_parts, path)
  before = each("", "See ", "(", "[“")
  after =
    drawn(closing_marks, marks) + each("", " b", "\nb", "\u{a0}b", "\u{3000}b", "<b", ">b", "\"b")
  expect pieces_of(before + address + after)
    == [Piece.words(before), Piece.link(address), Piece.words(after)].filter(it => it != :words(""))
}

test "no part is a link of an address that wouldn't be one with a label" (path: List<u8>) {
  start = each(
    "https://",
    "http://a@b.example",
    "https://a.example:port",
    "https://a.example/\\",
    "https://a.example/`b`",
  )
  address: Text = "{start}/{drawn(path_parts, path)}"
  expect not pieces_of("[x]({address})").any(it => it == :labeled_link([:words("x")], address))
  expect not pieces_of(address).any(it => it is :link(_))
}

test "no comment has too much to draw, whatever it repeats" (tokens: [Token; 4]) {
  pattern = spelled(tokens)
  blocks = blocks_of(pattern.repeat(5_000 / pattern.char_count()))
  expect blocks.count(block => block is :code(_, _)) <= 50
  parts = blocks.sum(block => match block {
    :heading(_, words) | :paragraph(words) => count_all(pieces_of(words))
    :bullets(items) => items.sum(item => max(1, count_all(pieces_of(item))))
    :code(_, source) => source.lines().size
    :plain(_) => 1
  })

  expect parts <= 1_000
}

test "a long proposal that's full of code and links keeps its formatting" {
  section = "Use `tabs` here, for the reasons that are given at https://a.example/why.\n".repeat(4)
    + "- They're smaller than `spaces` are.\n".repeat(5)
    + "```sh\n"
    + "make format && make check\n".repeat(20)
    + "```\n"
  blocks = blocks_of(section.repeat(20))
  expect blocks.count(block => block is :code(_, _)) == 20
}
