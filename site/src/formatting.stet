// Reads the little formatting that a proposal needs: headings, paragraphs, bullets, bold, code and
// links.
import unicode

pub type Block =
  | heading(level: Int, words: Text)
  | paragraph(Text)
  | bullets(List<Text>)
  | code(language: Text, source: Text)
  | plain(Text)

pub type Piece =
  | words(Text)
  | code(Text)
  | link(Text)
  | bold(List<Piece>)
  | labeled_link(label: List<Piece>, address: Text)

// A text with far more formatting than anyone would write is left plain. Otherwise a few comments
// could freeze the screen on which people object.
pub fn blocks_of(text: Str) -> List<Block> {
  blocks = split_into_blocks(text)
  if blocks.sum(cost_to_draw) > 500 + text.char_count() / 10 { return [:plain(text)] }
  blocks
}

// This is roughly in elements. A block of code has a frame and a button.
fn cost_to_draw(block: Block) -> Int {
  match block {
    :heading(_, words) | :paragraph(words) => 1 + count_all(pieces_of(words))
    :bullets(items) => items.sum(item => 1 + count_all(pieces_of(item)))
    :code(_, source) => 20 + source.lines().size
    :plain(_) => 1
  }
}

fn count_all(pieces: [Piece]) -> Int {
  pieces.sum(piece => if piece is :bold(inner) | :labeled_link(inner, _) {
    1 + count_all(inner)
  } else {
    1
  })
}

fn split_into_blocks(text: Str) -> List<Block> {
  lines = text.lines()
  var blocks = List<Block>(), done = 0
  while done < lines.size {
    if lines[done].is_blank() {
      done += 1
      continue
    }

    (block, length) = first_block(lines[done..])
    blocks.push(block)
    done += length
  }

  blocks
}

// Also returns how many lines the block takes up. Code with no closing fence runs to the end.
fn first_block(lines: [Str]) -> (Block, Int) {
  if language_opened_by(lines[0]) is some(language) {
    indent = indent_of(lines[0])
    typed = until(lines[1..], line => line.trim() == fence)
    source = typed.map(line => Text(line[min(indent, indent_of(line))..]))
    return (:code(language, source.join("\n")), source.size + 2)
  }

  if heading_in(lines[0]) is some(heading) { return (heading, 1) }
  if is_bullet(lines[0]) {
    items = until(lines, line => not is_bullet(line))
    return (:bullets(items.map(item => Text(item[2..]))), items.size)
  }

  plain = until(lines, line => {
    line.is_blank()
      or is_bullet(line)
      or language_opened_by(line) is not none
      or heading_in(line) is not none
  })

  (:paragraph(plain.join("\n")), plain.size)
}

const fence = "```"
const space = ascii_set(" ")

fn indent_of(line: Str) -> Int { line.bytes.skip(0, space) }

// A line with more backticks is a sentence that starts with code.
fn language_opened_by(line: Str) -> Text? {
  language = try line[indent_of(line)..].strip_prefix(fence)
  if language.has('`') { none } else { Text(language.trim()) }
}

fn is_bullet(line: Str) -> Bool { line.starts_with("- ") or line.starts_with("* ") }

// The space tells a heading from a proposal's number, such as #12.
fn heading_in(line: Str) -> Block? {
  (hashes, rest) = line.cut(' ')
  words = (try rest).trim()
  if not (1 <= hashes.size <= 6) or hashes.bytes.any(it => it != '#') or words.is_empty() {
    return none
  }

  :heading(hashes.size, words)
}

fn until(lines: [Str], is_end: fn(Str) -> Bool) -> List<Text> {
  end = lines.find_where(is_end) else lines.size
  lines[..end].map(line => Text(line))
}

pub fn pieces_of(text: Str) -> List<Piece> {
  marks = with_code_hidden(text)
  var pieces = List<Piece>(), done = 0, at = 0, address_end = 0
  while at < text.size {
    found = match marks[at] {
      '*' => bold_starting(text[at..], marks[at..])
      '[' => labeled_link_starting(text[at..], marks[at..])
      'h' | 'H' if at >= address_end and starts_with_scheme(text[at..]) => {
        address = bare_address_starting(text[at..])
        address_end = at + address.size  // If this is no link, nor is an address inside it.
        if is_web_address(address) { some((Piece.link(address), address.size)) } else { none }
      }
      else => none
    }

    if found is some((piece, length)) {
      pieces.append(words_and_code(text[done..at]))
      pieces.push(piece)
      at += length
      done = at
    } else {
      at += 1
    }
  }

  pieces + words_and_code(text[done..])
}

// Stars and brackets mean nothing in code, so this has a backtick for each of its bytes.
fn with_code_hidden(text: Str) -> List<u8> {
  last_tick = text.bytes.find_last('`') else 0
  var marks = List<u8>(), is_code = false
  for position, byte in text.bytes {
    if byte == '`' { is_code = not is_code and position < last_tick }
    marks.push(if is_code { '`' } else { byte })
  }

  marks
}

// These two also return how many bytes the piece takes up.
fn bold_starting(text: Str, marks: [u8]) -> (Piece, Int)? {
  length = try (try marks.strip_prefix("**")).find_bytes("**")
  words = text[2..length + 2]
  if words.is_empty() or words.trim() != words { return none }
  (:bold(pieces_of(words)), length + 4)
}

const brackets = ascii_set("[]")
const ends_a_labeled_link = ascii_set(" \t\r\n<>\"")

fn labeled_link_starting(text: Str, marks: [u8]) -> (Piece, Int)? {
  label = text[1..1 + try marks[1..].find_in(brackets)]
  address = try up_to_closing_parenthesis(try text[label.size + 1..].strip_prefix("]("))
  if label.is_blank() or not is_web_address(address) { return none }
  (:labeled_link(without_links(pieces_of(label)), address), label.size + address.size + 4)
}

fn up_to_closing_parenthesis(text: Str) -> Text? {
  var depth = 0
  for position, byte in text.bytes {
    if ends_a_labeled_link.has(byte) or byte is '[' | '`' { return none }
    if byte == ')' and depth == 0 { return Text(text[..position]) }
    if byte == '(' { depth += 1 }
    if byte == ')' { depth -= 1 }
  }

  none
}

// `safe_href` alone would also take a path on this site, or a mailto: address. A backtick belongs
// to code.
fn is_web_address(address: Str) -> Bool {
  starts_with_scheme(address) and not address.has('`') and safe_href(address) is not none
}

// One link can't be inside another.
fn without_links(pieces: [Piece]) -> List<Piece> {
  pieces.map(piece => match piece {
    :link(address) => Piece.words(address)
    :bold(inner) => Piece.bold(without_links(inner))
    else => copy piece
  })
}

fn words_and_code(text: Str) -> List<Piece> {
  parts = text.split('`').list()
  var pieces = List<Piece>()
  for position, part in parts {
    if position % 2 == 0 {
      if not part.is_empty() { pieces.push(:words(part)) }
    } else if position + 1 < parts.size {
      pieces.push(:code(part))
    } else {
      pieces.push(:words("`{part}"))  // This backtick is never closed.
    }
  }

  pieces
}

fn starts_with_scheme(text: Str) -> Bool {
  start = text.first_bytes(8).lower_ascii()
  start.starts_with("http://") or start.starts_with("https://")
}

// Leaves out the punctuation of the sentence that the address is in.
fn bare_address_starting(text: Str) -> Str {
  var length = 0, unclosed = Map<Int, Int>()  // how many of each opening bracket
  for (position, character) in unicode.char_indices(text) {
    if character.is_space() or character is '<' | '>' | '"' { break }
    if character is '.' | ',' | ';' | ':' | '!' | '?' | '\'' | '\u{2018}'..='\u{201f}' { continue }
    if is_opening_bracket(character) { unclosed.get_or_insert(Int(character), 0) += 1 }
    if unicode.category(character) is :close_punctuation {
      edit partners = unclosed.get_or_insert(partner_of(character), 0)
      if partners == 0 { continue }
      partners -= 1
    }

    length = position + character.utf8_size()
  }

  text[..length]
}

fn is_opening_bracket(character: Char) -> Bool { unicode.category(character) is :open_punctuation }

// Unicode has an opening bracket just before its closing one, or with one between, as in `[\]`.
fn partner_of(closing: Char) -> Int {
  if Char.of(Int(closing) - 1) is some(it) and is_opening_bracket(it) {
    Int(it)
  } else {
    Int(closing) - 2
  }
}
