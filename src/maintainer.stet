// A maintainer, and who they work for.
import unicode

pub type CompanyName = Text
  where not unicode.trim(it).is_empty() and it.char_count() <= 60,
    "Enter an employer of up to 60 characters."

pub type Employer = company(CompanyName) | independent

pub data Maintainer {
  employer: Employer,
  joined_at: Moment,
  last_active_at: Moment,  // when they last joined or took part
  is_retired: Bool = false,
}
