// The limits that the chair sets.
import time

pub type WindowDays = Int where 7 <= it <= 730, "Choose from 7 to 730 days."
pub type CommentDays = Int where 1 <= it <= 90, "Choose from 1 to 90 days."
pub type TermDays = Int where 14 <= it <= 365, "Choose from 14 to 365 days."

// The time limits. Each proposal keeps the ones that it opened with.
pub data Policy { window_days: WindowDays, comment_days: CommentDays, term_days: TermDays = 60 }

pub const usual_policy = Policy { window_days: 90, comment_days: 10 }

// How long a maintainer counts as active after joining or taking part.
pub fn Policy.window(self) -> Duration { 24h * @window_days }

pub fn Policy.comment_period(self) -> Duration { 24h * @comment_days }

pub fn Policy.term(self) -> Duration { 24h * @term_days }

pub type Allowance = Int where 20 <= it <= 100_000, "Choose from 20 to 100,000."

// How much of their allowance someone used on the last day that they used any, which is in UTC.
pub data Usage { day: time.Date, count: Int }
