// A maintainer, who they work for, and whether they're active.
import unicode
import server/store
import ../share/names
import ./policy { Policy }

pub type CompanyName = Text
  where not unicode.trim(it).is_empty() and it.char_count() <= 60,
    "Enter an employer of up to 60 characters."

pub type Employer = company(CompanyName) | independent

pub fn Employer.shown(self) -> Employer {
  if self is :company(name) { :company(names.plain(name)) } else { :independent }
}

// Those who count as one employer: a company's people, or an independent by themselves.
pub type Bloc = company(Text) | person(Text)

pub fn bloc_of(maintainer_id: Str, employer: Employer) -> Bloc {
  match employer {
    :company(name) => :company(company_key(name))
    :independent => :person(maintainer_id)
  }
}

// A slip such as "RedHat" for "Red Hat" mustn't make a second employer.
pub fn company_key(name: Str) -> Text {
  claim result == standard_form(bare_letters(name))

  var letters = name.chars.list()
  letters.retain(it => is_visible(it) and not is_punctuation(it))
  standard_form(letters.map(unicode.fold_char))
}

// What's left of a name without its case, spacing and punctuation, and whatever can't be seen. This
// is the claims' own account of that, so it mustn't call the code's helpers.
pub spec fn bare_letters(name: Str) -> [Char] {
  opaque
  name.chars.list()
    .filter(
      it => not (it.is_space()
        or it.is_unsafe_to_print()
        or unicode.is_default_ignorable(it)
        or it == '\u{2800}'
        or unicode.category(it).label.starts_with("P")
        or it is '`' | '´' | 'ʻ' | 'ʼ' | '−' | '©' | '®' | '™')
    )
    .map(it => unicode.fold_char(it))
}

const braille_blank: Char = '\u{2800}'

fn is_visible(character: Char) -> Bool {
  not character.is_space()
    and not unicode.is_default_ignorable(character)
    and not character.is_unsafe_to_print()
    and character != braille_blank
}

// This includes what's typed in place of an apostrophe or a dash, and a brand's signs.
fn is_punctuation(character: Char) -> Bool {
  unicode.category(character).label.starts_with("P")
    or character is '`' | '´' | 'ʻ' | 'ʼ' | '−' | '©' | '®' | '™'
}

// A letter may be typed wide, or apart from its accent. And Turkish pairs I with ı, and İ with i.
fn standard_form(letters: [Char]) -> Text {
  joined = Text.from_chars(letters)

  // This saves time, as every seat that's shown needs a key.
  if joined.bytes.is_ascii() { return joined }
  var apart = unicode.nfd(unicode.name_key(unicode.nfkc(joined))).chars.list()
  apart.retain(it => not is_punctuation(it))  // A sign such as ㈱ has brackets inside it.
  Text.from_chars(apart.map(latin_twin)).replace("i\u{307}", "i")
}

// The Turkish, Greek and Cyrillic letters whose capitals can't be told from Latin ones.
table latin_twin(letter: Char) -> Char {
  'α' or 'а'               => 'a'
  'β' or 'в'               => 'b'
  'с'                      => 'c'
  'ε' or 'е'               => 'e'
  'η' or 'н' or 'һ'        => 'h'
  'ı' or 'ι' or 'і' or 'ӏ' => 'i'
  'ј'                      => 'j'
  'κ' or 'к'               => 'k'
  'μ' or 'м'               => 'm'
  'ν'                      => 'n'
  'ο' or 'о'               => 'o'
  'ρ' or 'р'               => 'p'
  'ԛ'                      => 'q'
  'ѕ'                      => 's'
  'τ' or 'т'               => 't'
  'ԝ'                      => 'w'
  'χ' or 'х'               => 'x'
  'υ' or 'у' or 'ү'        => 'y'
  'ζ'                      => 'z'
  else                     => letter
}

pub data Maintainer {
  employer: Employer,
  last_active_at: Moment,  // when they last joined or took part
  is_retired: Bool = false,
  is_invited: Bool = false,  // This copies their account's, which a query can't read.
}

// The chair's records, by account id.
pub type Records = store.Table<Text, Maintainer>

pub type Standing = active | away | invited | retired

pub fn Maintainer.is_serving(self) -> Bool { not @is_retired and not @is_invited }

pub fn Maintainer.active_until(self, policy: Policy) -> Moment { @last_active_at + policy.window() }

pub fn Maintainer.standing(self, policy: Policy, now: Moment) -> Standing {
  claim (result == :active)
    == (not @is_retired and not @is_invited and now < @last_active_at + 24h * policy.window_days)

  if @is_retired { return :retired }
  if @is_invited { return :invited }
  if now < @active_until(policy) { :active } else { :away }
}
