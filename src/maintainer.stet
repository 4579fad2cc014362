// A maintainer, who they work for, and whether they're active.
import unicode
import server/store
import ../share/names
import ./name_comparison { comparison_key }
import ./policy { Policy }

pub type CompanyName = Text
  where not unicode.trim(it).is_empty() and it.char_count() <= 60,
    "Enter an employer of up to 60 characters."

pub type Employer = company(CompanyName) | independent

pub fn Employer.shown(self) -> Employer {
  if self is :company(name) { :company(names.plain(name)) } else { :independent }
}

// Those who count as one employer: a company's people, or an independent by themselves.
pub type Bloc = company(Text) | person(Text)

pub fn bloc_of(maintainer_id: Str, employer: Employer) -> Bloc {
  match employer {
    :company(name) => :company(comparison_key(name))
    :independent => :person(maintainer_id)
  }
}

pub data Maintainer {
  employer: Employer,
  last_active_at: Moment,  // when they last joined or took part
  is_retired: Bool = false,
  is_invited: Bool = false,  // This copies their account's, which a query can't read.
}

// The chair's records, by account id.
pub type Records = store.Table<Text, Maintainer>

pub type Standing = active | away | invited | retired

pub fn Maintainer.is_serving(self) -> Bool { not @is_retired and not @is_invited }

pub fn Maintainer.active_until(self, policy: Policy) -> Moment { @last_active_at + policy.window() }

pub fn Maintainer.standing(self, policy: Policy, now: Moment) -> Standing {
  claim (result == :active)
    == (not @is_retired and not @is_invited and now < @last_active_at + 24h * policy.window_days)

  if @is_retired { return :retired }
  if @is_invited { return :invited }
  if now < @active_until(policy) { :active } else { :away }
}
