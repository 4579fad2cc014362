// The helpers that scenes share. One that only a single file needs stays in that file, and `play`,
// which starts the server, is in main.tests.
//
// `Server.FILE.NAME(…)` makes the call that the page would. A client's `send` sends it and returns
// the result, or fails as it would on the page. `post_call` returns the whole reply.
import calls { Edit, Seen }
import test_tabs { BrowserTab, css }
import server/scenarios {
  Checkpoint, Reply, TestClient, anonymous, as_user, becomes_true, checkpoint, last_as_reply,
  set_peer, wait,
}
import ./account
import ./allowance
import ./maintainer { Employer }
import ./people
import ./policy { Allowance }
import ./proposal { Outcome, Remark, Wording }
import ./proposals { Reopening }
import ./reset
import ./roles { Role }
import ./rolls { ShownRoll }
import ./roster { ListedMaintainer }
import ./taking_part
import ./time_limits { Limits }

// ## Where scenes begin

// Proposal 1 is Ann's. She and Bo work for Acme, and Cy for Birch.
pub fn three_with_a_proposal() -> (TestClient, TestClient, TestClient) {
  (ann, bo, cy) = (admitted("Ann", "Acme"), admitted("Bo", "Acme"), admitted("Cy", "Birch"))
  _ = post(ann)
  (ann, bo, cy)
}

const all_five: [Str] = ["Ann", "Bo", "Cy", "Di", "Ed"]

// Returns the moment at which Ann posts.
pub fn five_with_a_proposal() -> Moment {
  (ann, _, _) = (admitted("Ann", "Acme"), admitted("Bo", "Acme"), admitted("Cy", "Birch"))
  _ = (admitted("Di"), admitted("Ed"))
  ann.send(Server.proposals.one(post(ann))).summary.opened_at
}

// On day 100, #1 has lapsed with Di's concern live, and only Flo is active. Returns day 0.
pub fn lapsed_with_a_concern() -> Moment {
  day_0 = five_with_a_proposal()
  endorse(["Ann", "Cy"])
  wait(24h)
  object("Di", "It's slow.")
  object("Ed")
  signed_in("Ed").send(Server.taking_part.clear_concern(1, 1, none))
  wait_until(day_0 + 24h * 80)
  _ = admitted("Flo", "Cedar")
  wait_until(day_0 + 24h * 100)
  day_0
}

pub fn wait_until(moment: Moment) { wait(moment - Moment.from_ms(checkpoint().at)) }

// ## Accounts

// The settings in `play` add a chair, who is `signed_in("chair")`.
pub fn signed_in(name: Str) -> TestClient {
  signing_in = Server.account.sign_in("{name}@example.com", "a-password")
  as_user(name).with_login(anonymous().post_call(signing_in))
}

pub fn the_chair() -> TestClient { signed_in("chair") }

pub fn joined(name: Str, called: Str? = none) -> TestClient {
  since = checkpoint()
  _ = post_join(name, none, called)
  as_user(name).with_login(post_join(name, mailed_code(name, since), called))
}

pub fn post_join(name: Str, code: Text?, called: Str? = none) -> Reply {
  anonymous()
    .post_call(Server.account.join(called else name, "{name}@example.com", "a-password", code))
}

pub fn join_by_form(tab: BrowserTab, name: Str) {
  tab.click("Create an account")
  tab.type("Email", "{name}@example.com")
  tab.type("Name", name)
  tab.type("Password", "a-password")
  since = checkpoint()
  tab.click("Join")
  tab.type("Code", mailed_code(name, since))
  tab.click("Join")
}

pub fn sign_in_by_form(tab: BrowserTab, name: Str, password: Str) {
  tab.type("Email", "{name}@example.com")
  tab.type("Password", password)
  tab.click("Sign in")
}

// Returns someone whom the chair has invited, and their account's id.
pub fn invited(name: Str, role: Role = :member) -> (TestClient, Text) {
  set_password(invitation_for(name, role))
  (signed_in(name), id_of(signed_in("chair"), name))
}

pub fn invitation_for(name: Str, role: Role = :member) -> Text {
  since = checkpoint()
  signed_in("chair").send(Server.people.invite(name, "{name}@example.com", role))
  mailed_code(name, since)
}

pub fn set_password(code: Str) {
  anonymous().send(Server.reset.set_password(code, "a-password"))
}

pub fn id_of(chair: TestClient, name: Str) -> Text {
  everyone = chair.send(Server.people.list())
  copy (everyone.first_where(it => it.email == "{name}@example.com") else panic("not listed")).id
}

pub fn set_disabled(name: Str, is_disabled: Bool) {
  chair = the_chair()
  chair.send(Server.people.set_disabled(id_of(chair, name), is_disabled))
}

pub fn rename_to(client: TestClient, name: Str) {
  saved = client.send(Server.account.me()).name
  _ = client.send(Server.account.rename(Edit.of(saved, name)))
}

// ## The roster, the limits and the log

// Has someone join, and the chair admit them. With no company, they're independent.
pub fn admitted(name: Str, company: Str? = none) -> TestClient {
  (newcomer, chair) = (joined(name), the_chair())
  employer: Employer = if company is some(named) { :company(named) } else { :independent }
  chair.send(Server.roster.admit(id_of(chair, name), employer))
  newcomer
}

// Returns the code in their invitation, which they haven't used.
pub fn admitted_invitee(name: Str) -> Text {
  (chair, code) = (signed_in("chair"), invitation_for(name))
  chair.send(Server.roster.admit(id_of(chair, name), :independent))
  code
}

// This signs in afresh, since a session only lasts 30 days.
pub fn listed(name: Str) -> ListedMaintainer {
  everyone = the_chair().send(Server.roster.list())
  copy (everyone.first_where(it => it.name == name) else panic("not a maintainer"))
}

pub fn record_at(name: Str, company: Str) {
  mover = listed(name)
  new_job = Edit.of(mover.employer, :company(company))
  _ = the_chair().send(Server.roster.record_employer(mover.id, new_job))
}

// Any that's left out stays as it is.
pub fn set_limits(window_days: Int? = none, comment_days: Int? = none, term_days: Int? = none) {
  chair = the_chair()
  saved = chair.send(Server.time_limits.current())
  new = Limits {
    window_days: window_days else saved.window_days,
    comment_days: comment_days else saved.comment_days,
    term_days: term_days else saved.term_days,
  }

  _ = chair.send(Server.time_limits.change(Edit.of(saved, new)))
}

pub fn set_allowance(new: Allowance) {
  saved = the_chair().send(Server.allowance.current())
  _ = the_chair().send(Server.allowance.change(Edit.of(saved, new)))
}

pub fn log_read_by(reader: TestClient) -> List<Text> {
  tab = reader.open_tab("/log")
  sentences = tab.texts(css(".change"))
  tab.close()
  sentences
}

// ## Taking part

pub fn post(author: TestClient, title: Str = "Use tabs") -> Int {
  author.send(Server.taking_part.post(Wording { title, body: "Everywhere." }))
}

pub fn revise(author: TestClient, body: Str, number: Int = 1) {
  seen = author.send(Server.proposals.one(number)).wording
  _ = author.send(Server.taking_part.revise(number, Edit.of(seen, Wording { ..seen, body })))
}

pub fn all_endorse(voters: [TestClient], number: Int = 1) {
  for voter in voters {
    ballot = voter.send(Server.proposals.one(number)).ballot
    voter.send(Server.taking_part.endorse(Seen.of(ballot)))
  }
}

// A session doesn't last a term, so these sign in afresh.
pub fn endorse(names: [Str], number: Int = 1) { all_endorse(names.map(signed_in), number) }

pub fn object(name: Str, text: Str = "No.", number: Int = 1) {
  signed_in(name).send(Server.taking_part.raise_concern(number, text))
}

pub fn comment(client: TestClient, times: Int = 1) {
  for _ in 0..times { client.send(Server.taking_part.comment(1, "Me too.")) }
}

pub fn correct(writer: TestClient, position: Int, was: Remark, new: Remark, number: Int = 1) {
  saved = writer.send(Server.taking_part.correct(number, position, Edit.of(was, new)))
  expect saved == new
}

pub fn reopening_by(client: TestClient, number: Int = 1) -> Seen<Reopening> {
  Seen.of(Reopening { number, roll: client.send(Server.rolls.next(true)) })
}

pub fn reopen(name: Str, number: Int = 1) -> Int {
  client = signed_in(name)
  client.send(Server.taking_part.reopen(reopening_by(client, number)))
}

// ## How a proposal stands

pub fn outcome(number: Int = 1) -> Outcome {
  the_chair().send(Server.proposals.one(number)).summary.outcome
}

pub fn period_end(number: Int = 1) -> Moment {
  period = the_chair().send(Server.proposals.one(number)).summary.progress.period
  :running(ends_at) = period else panic("no comment period is running")
  ends_at
}

pub fn names_on(roll: ShownRoll) -> List<Text> {
  roll.delegations.flat_map(it => it.seats.map(seat => seat.name)).sorted()
}

// ## Mail

// Their newest mail starts with a code, or with a link that ends in one.
pub fn mailed_code(name: Str, since: Checkpoint) -> Text {
  to_them: Text = "MAIL {name.lower_ascii()}@example.com"
  expect becomes_true(20s, () => not since.outgoing_calls(to_them).is_empty())
  line = copy last_as_reply(since.outgoing_calls(to_them)).body.lines()[0]
  Text(line.cut('#').1 else line)
}

// The text of each mail that they've had, oldest first.
pub fn mail_to(name: Str, since: Checkpoint) -> List<Text> {
  since.outgoing_calls("MAIL {name}@example.com").map(sent => sent.body)
}

// Lets what's on its way arrive, and counts the mails with these words that each of them has had.
// With "", it counts them all.
pub fn mails(since: Checkpoint, words: Str, names: [Str] = all_five) -> List<Int> {
  wait(10s)
  names.map(name => mail_to(name, since).count(text => text.contains(words)))
}

// Ends an outage once what's waiting has been tried, and waits. Returns when it ended.
pub fn relay_returns(then_wait: Duration = 1h) -> Checkpoint {
  wait(1m)
  since = checkpoint()
  set_peer("smtp", :ok)
  wait(then_wait)
  since
}
