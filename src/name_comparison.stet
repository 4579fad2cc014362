// When two names count as the same, whether they're employers' or people's.
import unicode

// Two names are the same if their keys are. A slip such as "RedHat" for "Red Hat" mustn't make a
// second employer, and "c y." mustn't let someone speak as Cy.
pub fn comparison_key(name: Str) -> Text {
  claim result == standard_form(bare_letters(name))

  var letters = name.chars.list()
  letters.retain(it => is_visible(it) and not is_punctuation(it))
  standard_form(letters.map(unicode.fold_char))
}

// What's left of a name without its case, spacing and punctuation, and whatever can't be seen. This
// is the claims' own account of that, so it mustn't call the code's helpers.
pub spec fn bare_letters(name: Str) -> [Char] {
  opaque
  name.chars.list()
    .filter(
      it => not (it.is_space()
        or it.is_unsafe_to_print()
        or unicode.is_default_ignorable(it)
        or it == '\u{2800}'
        or unicode.category(it).label.starts_with("P")
        or it is '`' | '´' | 'ʻ' | 'ʼ' | '−' | '©' | '®' | '™')
    )
    .map(it => unicode.fold_char(it))
}

const braille_blank: Char = '\u{2800}'

fn is_visible(character: Char) -> Bool {
  not character.is_space()
    and not unicode.is_default_ignorable(character)
    and not character.is_unsafe_to_print()
    and character != braille_blank
}

// This includes what's typed in place of an apostrophe or a dash, and a brand's signs.
fn is_punctuation(character: Char) -> Bool {
  unicode.category(character).label.starts_with("P")
    or character is '`' | '´' | 'ʻ' | 'ʼ' | '−' | '©' | '®' | '™'
}

// A letter may be typed wide, or apart from its accent. And Turkish pairs I with ı, and İ with i.
fn standard_form(letters: [Char]) -> Text {
  joined = Text.from_chars(letters)

  // This saves time, as every seat that's shown needs a key.
  if joined.bytes.is_ascii() { return joined }
  var apart = unicode.nfd(unicode.name_key(unicode.nfkc(joined))).chars.list()
  apart.retain(it => not is_punctuation(it))  // A sign such as ㈱ has brackets inside it.
  Text.from_chars(apart.map(latin_twin)).replace("i\u{307}", "i")
}

// The Turkish, Greek and Cyrillic letters whose capitals can't be told from Latin ones.
table latin_twin(letter: Char) -> Char {
  'α' or 'а'               => 'a'
  'β' or 'в'               => 'b'
  'с'                      => 'c'
  'ε' or 'е'               => 'e'
  'η' or 'н' or 'һ'        => 'h'
  'ı' or 'ι' or 'і' or 'ӏ' => 'i'
  'ј'                      => 'j'
  'κ' or 'к'               => 'k'
  'μ' or 'м'               => 'm'
  'ν'                      => 'n'
  'ο' or 'о'               => 'o'
  'ρ' or 'р'               => 'p'
  'ԛ'                      => 'q'
  'ѕ'                      => 's'
  'τ' or 'т'               => 't'
  'ԝ'                      => 'w'
  'χ' or 'х'               => 'x'
  'υ' or 'у' or 'ү'        => 'y'
  'ζ'                      => 'z'
  else                     => letter
}
