// Reads the little formatting that a proposal needs: paragraphs, bullets, code and links.
pub type Block =
  | paragraph(Text)
  | bullets(List<Text>)
  | code(language: Text, source: Text)
  | plain(Text)

pub type Piece = words(Text) | code(Text) | link(Text)

// A text with far more formatting than anyone would write is left plain. Otherwise a few comments
// could freeze the screen on which people object.
pub fn blocks_of(text: Str) -> List<Block> {
  blocks = split_into_blocks(text)
  if blocks.sum(cost_to_draw) > 500 + text.char_count() / 10 { return [:plain(text)] }
  blocks
}

// This is roughly in elements. A block of code has a frame and a button.
fn cost_to_draw(block: Block) -> Int {
  match block {
    :paragraph(words) => 1 + pieces_of(words).size
    :bullets(items) => items.sum(item => 1 + pieces_of(item).size)
    :code(_, source) => 20 + source.lines().size
    :plain(_) => 1
  }
}

fn split_into_blocks(text: Str) -> List<Block> {
  lines = text.lines()
  var blocks = List<Block>(), done = 0
  while done < lines.size {
    if lines[done].is_blank() {
      done += 1
      continue
    }

    (block, length) = first_block(lines[done..])
    blocks.push(block)
    done += length
  }

  blocks
}

// Also returns how many lines the block takes up. Code with no closing fence runs to the end.
fn first_block(lines: [Str]) -> (Block, Int) {
  if lines[0].strip_prefix(fence) is some(language) {
    source = until(lines[1..], line => line.trim() == fence)
    return (:code(language.trim(), source.join("\n")), source.size + 2)
  }

  if is_bullet(lines[0]) {
    items = until(lines, line => not is_bullet(line))
    return (:bullets(items.map(item => Text(item[2..]))), items.size)
  }

  plain = until(lines, line => line.is_blank() or is_bullet(line) or line.starts_with(fence))
  (:paragraph(plain.join("\n")), plain.size)
}

const fence = "```"

fn is_bullet(line: Str) -> Bool { line.starts_with("- ") or line.starts_with("* ") }

fn until(lines: [Str], is_end: fn(Str) -> Bool) -> List<Text> {
  end = lines.find_where(is_end) else lines.size
  lines[..end].map(line => Text(line))
}

pub fn pieces_of(text: Str) -> List<Piece> {
  parts = text.split('`').list()
  var pieces = List<Piece>()
  for position, part in parts {
    if position % 2 == 0 {
      pieces.append(words_and_links(part))
    } else if position + 1 < parts.size {
      pieces.push(:code(part))
    } else {
      pieces.append(words_and_links("`{part}"))  // This backtick is never closed.
    }
  }

  pieces
}

const scheme = "https://"
const ends_a_link = ascii_set(" \t\r\n<>\"")

fn words_and_links(text: Str) -> List<Piece> {
  var pieces = List<Piece>()
  for position, part in text.split_text(scheme).list() {
    length = if position == 0 { 0 } else { link_length(part) }
    if position > 0 { pieces.push(:link("{scheme}{part[..length]}")) }
    if length < part.size { pieces.push(:words(part[length..])) }
  }

  pieces
}

// Leaves out the punctuation of the sentence that the link is in.
fn link_length(text: Str) -> Int {
  var length = text.bytes.find_in(ends_a_link) else text.size
  punctuation = if text[..length].has('(') { ".,;:!?" } else { ".,;:!?)" }
  while length > 0 and punctuation.bytes.has(text[length - 1]) { length -= 1 }
  length
}
