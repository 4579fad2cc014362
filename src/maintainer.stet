// A maintainer, who they work for, and whether they're active.
import unicode
import ./policy { Policy }

pub type CompanyName = Text
  where not unicode.trim(it).is_empty() and it.char_count() <= 60,
    "Enter an employer of up to 60 characters."

pub type Employer = company(CompanyName) | independent

// Those who count as one employer: a company's people, or an independent by themselves.
pub type Bloc = company(Text) | person(Text)

pub fn bloc_of(maintainer_id: Str, employer: Employer) -> Bloc {
  match employer {
    :company(name) => :company(company_key(name))
    :independent => :person(maintainer_id)
  }
}

// A slip such as "RedHat" for "Red Hat" mustn't make a second employer.
pub fn company_key(name: Str) -> Text {
  var key = ""
  for character in unicode.name_key(name).chars {
    if not character.is_space() { key.push_char(character) }
  }

  key
}

pub data Maintainer {
  employer: Employer,
  last_active_at: Moment,  // when they last joined or took part
  is_retired: Bool = false,
}

pub type Standing = active | away | retired

pub fn Maintainer.active_until(self, policy: Policy) -> Moment { @last_active_at + policy.window() }

pub fn Maintainer.standing(self, policy: Policy, now: Moment) -> Standing {
  claim (result == :active)
    == (not @is_retired and now < @last_active_at + 24h * policy.window_days)

  if @is_retired { return :retired }
  if now < @active_until(policy) { :active } else { :away }
}
