// Keeps a person's or an employer's name from turning any text around. A name is saved as it was
// typed, so the server passes it through `plain` whenever it's sent out.
import unicode

// Leaves out the marks that set the direction of text, and the control characters, some of which
// would end an isolate early. A line break becomes a space.
pub fn plain(name: Str) -> Text {
  claim every character in result.chars.list() { not character.is_unsafe_to_print() }

  kept = name.chars.list()
    .map(it => if it.is_unsafe_to_print() and it.is_space() { ' ' } else { it })
    .filter(it => not it.is_unsafe_to_print())
  shown = Text.from_chars(kept)

  // Names are compared without their punctuation, so this is nobody else's.
  if unicode.trim(shown).is_empty() { "?" } else { shown }
}

// A name that has any other letter is laid out from the left. Otherwise a barely visible Hebrew
// mark between each two Latin letters would reverse them.
pub fn reads_right_to_left(name: Str) -> Bool {
  characters = name.chars.list()
  characters.any(is_right_to_left)
    and characters.all(it => is_right_to_left(it) or not unicode.is_letter(it))
}

// Hebrew or Arabic would pull the words beside it into its own order. The page's `Name` stops that,
// and this does where there can only be text, as in a tooltip or a mail.
pub fn isolated(name: Str) -> Text {
  if not name.chars.list().any(is_right_to_left) { return name }
  if reads_right_to_left(name) { "\u{2067}{name}\u{2069}" } else { "\u{2066}{name}\u{2069}" }
}

// These are the blocks that Unicode sets aside for such scripts.
fn is_right_to_left(character: Char) -> Bool {
  character is '\u{590}'..='\u{8ff}' | '\u{fb1d}'..='\u{fdff}' | '\u{fe70}'..='\u{fefe}'
    | '\u{10800}'..='\u{10fff}' | '\u{1e800}'..='\u{1efff}'
}
