import calls
import test_tabs
import server/scenarios { Checkpoint, PeerResponse, checkpoint, kill, set_peer, start, wait }
import ./account
import ./main { play }
import ./people
import ./proposal
import ./roster
import ./scenes {
  admitted, admitted_invitee, all_endorse, endorse, five_with_a_proposal, id_of, joined, listed,
  mail_to, mails, object, outcome, post, relay_returns, revise, set_disabled, set_limits, signed_in,
  the_chair, three_with_a_proposal,
}
import ./taking_part

fn last_mail(name: Str, since: Checkpoint) -> Text {
  wait(10s)
  mail_to(name, since).last() else panic("none was sent")
}

test "a maintainer who is away hears of a proposal, its revision, its final comment and its passing"
    with scenarios {
  play(() => {
    _ = admitted("away")
    wait(24h * 100)
    (ann, bo, since) = (admitted("ann"), admitted("bo"), checkpoint())
    _ = post(ann, "Use tabs — everywhere")
    expect last_mail("away", since).contains("https://app.example/proposals/1")
    revise(ann, "Nearly everywhere.")
    expect last_mail("away", since).contains("has been revised")
    all_endorse([ann, bo])
    expect last_mail("away", since).contains("raise it before Sat, 19 Jun 2027 09:00")
    wait(240h)
    expect last_mail("away", since).contains("Proposal #1 has passed.")
    expect mails(since, "", ["away", "ann"]) == [4, 2]
  })
}

test "no news goes to a newcomer, a disabled account, or someone who has turned it off"
    with scenarios, test_tabs {
  play(() => {
    (ann, quiet, _, _) = (admitted("ann"), admitted("quiet"), admitted("gone"), joined("new"))
    _ = post(ann)
    quiet.open_tab("/account").click("Email me about proposals")
    the_chair().send(Server.people.set_disabled(listed("gone").id, true))
    wait(1m)
    since = checkpoint()
    all_endorse([ann, quiet])
    expect mails(since, "", ["ann", "quiet", "gone", "new"]) == [1, 0, 0, 0]
  })
}

test "no news goes to an address that isn't confirmed, or to a retiree with no seat"
    with scenarios {
  play(() => {
    (ann, _, _, chair) = (admitted("ann"), admitted("bo"), admitted("old"), the_chair())
    chair.send(Server.roster.retire(listed("old").id))
    chair.send(Server.people.invite("typo", "typo@example.com", :member))
    chair.send(Server.roster.admit(id_of(chair, "typo"), :independent))
    wait(1m)
    since = checkpoint()
    _ = post(ann)
    expect mails(since, "", ["bo", "old", "typo"]) == [1, 0, 0]
  })
}

test "a retiree who still has a seat hears that its comment period has begun" with scenarios {
  play(() => {
    (ann, bo, _) = (admitted("ann"), admitted("bo"), admitted("old"))
    _ = post(ann)
    the_chair().send(Server.roster.retire(listed("old").id))
    wait(1m)
    since = checkpoint()
    all_endorse([ann, bo])
    expect mails(since, "", ["old"]) == [1]
  })
}

test "news waits through a mail outage and a restart" with scenarios {
  play(() => {
    (ann, _) = (admitted("ann"), admitted("bo"))
    set_peer("smtp", :down)
    _ = post(ann)
    wait(1m)
    kill()
    set_peer("smtp", :ok)
    since = checkpoint()
    start([])
    wait(15m)
    expect mails(since, "", ["bo"]) == [1]
  })
}

test "notices wait through them too, and each mail has its subject" with scenarios {
  play(() => {
    _ = (admitted("Ann", "Acme"), admitted("Bo", "Acme"), admitted("Cy", "Birch"))
    _ = (admitted("Di"), admitted("Ed"))
    set_peer("smtp", :down)
    endorse(["Ann", "Bo", "Cy"], post(signed_in("Ann")))
    the_chair().send(Server.roster.retire(listed("Di").id))
    set_disabled("Ed", true)
    kill()
    set_peer("smtp", :ok)
    since = checkpoint()
    start([])
    wait(1h)

    subjects = ["Ann", "Bo", "Cy", "Di", "Ed"].map(name => {
      since.outgoing_calls("MAIL {name}@example.com").map(it => it.header("subject")).sorted()
    })

    (posted, closing) = ("New proposal: Use tabs", "Final comment: Use tabs")
    expect since.outgoing_calls("MAIL").size == 9
      and subjects == [
        [closing],
        [closing, posted],
        [closing, posted],
        [closing, posted, "You were retired as a maintainer"],
        ["Your account was disabled"],
      ]
  })
}

test "turning mail off also stops what's waiting to be sent" with scenarios {
  play(() => {
    (ann, bo) = (admitted("ann"), admitted("bo"))
    set_peer("smtp", :down)
    _ = post(ann)
    bo.send(Server.account.choose_mail(false))
    expect mail_to("bo", relay_returns(then_wait: 15m)).is_empty()
  })
}

type Meanwhile = nothing | mail_off | retirement | concern | new_period | withdrawal | passing

test "news that was held up is sent only if it's still true and wanted" with scenarios {
  play(() => {
    (ann, bo, chair) = (admitted("ann"), admitted("bo"), the_chair())
    set_limits(comment_days: 1)
    _ = post(ann)
    cy = admitted("cy")
    set_peer("smtp", :down)
    revise(ann, "Nearly everywhere.")
    all_endorse([ann, bo])
    wait(1h)

    var expected: List<Text> = []
    match each(Meanwhile.all) {
      :nothing => expected = ["revised", "before Tue, 02 Mar 2027 09:00"]
      :mail_off => cy.send(Server.account.choose_mail(false))
      :retirement => {
        chair.send(Server.roster.retire(listed("cy").id))
        expected = ["retired you"]
      }
      :concern => {
        bo.send(Server.taking_part.raise_concern(1, "No."))
        expected = ["revised"]
      }
      :new_period => {
        bo.send(Server.taking_part.take_back(1))
        all_endorse([bo])
        expected = ["revised", "before Tue, 02 Mar 2027 10:00"]
      }
      :withdrawal => ann.send(Server.taking_part.withdraw(1, "Never mind."))
      :passing => {
        wait(24h)
        expected = ["has passed"]
      }
    }

    got = mail_to("cy", relay_returns(then_wait: 15m))
    expect got.size == expected.size and expected.all(words => got.any(it => it.contains(words)))
  })
}

test "an author hears of others' concerns, and an objector of others' clearing theirs"
    with scenarios {
  play(() => {
    (ann, bo, cy) = three_with_a_proposal()
    wait(1m)
    since = checkpoint()
    for objector in [ann, bo, cy] { objector.send(Server.taking_part.raise_concern(1, "No.")) }
    expect mails(since, "", ["Ann", "Bo", "Cy"]) == [2, 0, 0]
    expect last_mail("Ann", since).starts_with("Proposal #1 has a new blocking concern.")

    bo.send(Server.taking_part.clear_concern(1, 1, none))
    the_chair().send(Server.taking_part.clear_concern(1, 2, "Settled."))
    expect mails(since, "", ["Ann", "Bo", "Cy"]) == [2, 0, 1]
    expect last_mail("Cy", since).contains("A chair cleared that")
  })
}

test "the mail about a concern is dropped once that's cleared, or its proposal is withdrawn"
    with scenarios {
  play(() => {
    (ann, bo, cy) = three_with_a_proposal()
    set_peer("smtp", :down)
    for objector in [bo, cy] { objector.send(Server.taking_part.raise_concern(1, "No.")) }
    cy.send(Server.taking_part.clear_concern(1, 1, none))
    is_withdrawn = each(false, true)
    if is_withdrawn { ann.send(Server.taking_part.withdraw(1, "Never mind.")) }
    expect mail_to("Ann", relay_returns(then_wait: 15m)).size == if is_withdrawn { 0 } else { 1 }
  })
}

test "no backlog of other news holds up the notice of a comment period" with scenarios {
  play(() => {
    (ann, bo, _) = (admitted("ann"), admitted("bo"), admitted("cy"))
    for _ in 0..2 { all_endorse([bo], post(ann)) }
    set_peer("smtp", :slow(20s))
    (since, floods_by_posting) = (checkpoint(), each(false, true))
    for round in 0..80 {
      if floods_by_posting { _ = post(ann) } else { revise(ann, "Version {round}.", number: 2) }

      if round == 40 { all_endorse([ann]) }
    }

    wait(90s)
    expect mail_to("cy", since).any(text => text.starts_with("Proposal #1 has a majority."))
  })
}

test "whoever is retired gets one mail, even if they're reinstated before it's sent"
    with scenarios {
  play(() => {
    (_, chair) = (admitted("bo"), the_chair())
    set_peer("smtp", :down)
    for _ in 0..2 { chair.send(Server.roster.retire(listed("bo").id)) }
    chair.send(Server.roster.reinstate(listed("bo").id))
    expect mail_to("bo", relay_returns(then_wait: 15m))
        .map(it => it.contains("retired you as a maintainer on Mon, 01 Mar 2027"))
      == [true]
  })
}

test "so does someone who is disabled, but not an invitee, or someone whose mail is off"
    with scenarios {
  play(() => {
    (_, quiet, later, _) = (admitted("gone"), admitted("quiet"), admitted("later"), joined("new"))
    (_, chair) = (admitted_invitee("typo"), the_chair())
    quiet.send(Server.account.choose_mail(false))
    set_peer("smtp", :down)
    names = ["gone", "quiet", "later", "new", "typo"]
    for name in ["gone", "new"] {
      chair.send(Server.people.set_disabled(id_of(chair, name), true))
    }

    for name in ["quiet", "later", "typo"] { chair.send(Server.roster.retire(listed(name).id)) }
    later.send(Server.account.choose_mail(false))

    since = relay_returns(then_wait: 15m)
    expect mail_to("gone", since).map(it => it.starts_with("Chair disabled your")) == [true]
    expect mails(since, "", names) == [1, 0, 0, 0, 0]
  })
}

// A mail's subject can't have one, so an author could otherwise keep a proposal quiet.
test "a title can't have a line break" {
  expect proposal.Title.of(each("One\ntwo", "One\rtwo")) is none
}

// ## Long outages

fn endorse_and_retire_in_outage() {
  _ = five_with_a_proposal()
  wait(1m)
  set_peer("smtp", :down)
  endorse(["Ann", "Bo", "Cy"])
  the_chair().send(Server.roster.retire(listed("Ed").id))
}

test "after an outage of 96 hours, everyone hears of the deadline, and Ed of his retirement"
    with scenarios {
  play(() => {
    endorse_and_retire_in_outage()
    wait(80h)
    if each(false, true) {
      kill()
      start([])
    }

    wait(16h)
    since = relay_returns()
    expect mails(since, "raise it before Thu, 11 Mar 2027 09:01") == [1, 1, 1, 1, 1]
    expect mails(since, "retired you") == [0, 0, 0, 0, 1]
    wait(24h)
    expect mails(since, "") == [1, 1, 1, 1, 2]
  })
}

test "after one of 40 days, they hear that it has passed, and not of the deadline" with scenarios {
  play(() => {
    endorse_and_retire_in_outage()
    wait(24h * 40)
    since = relay_returns()
    expect mails(since, "Proposal #1 has passed.") == [1, 1, 1, 1, 1]
    expect mails(since, "retired you") == [0, 0, 0, 0, 1]
    expect mails(since, "") == [1, 1, 1, 1, 2]
  })
}

test "mail that the relay refuses for good is given up" with scenarios {
  play(() => {
    endorse_and_retire_in_outage()
    wait(each(1m, 96h))
    set_peer("smtp", :status(550))
    wait(1h)
    since = relay_returns()
    kill()
    start([])
    wait(24h)
    expect mails(since, "") == [0, 0, 0, 0, 0]
  })
}

type Trouble = down | silent | hanging_up | deferring | over_quota

table Trouble.response(self) -> PeerResponse {
  :down       => :down
  :silent     => :stall
  :hanging_up => :drop
  :deferring  => :status(451)
  :over_quota => :status(554)
}

// Every kind of mail is held up. #1 passes on day 10, and #2 has its reminder on day 53 and lapses
// on day 60.
test "no outage loses a notice that's still true, or sends one that isn't" with scenarios {
  set_time_limit(5m)
  play(() => {
    _ = five_with_a_proposal()
    (ann, chair) = (signed_in("Ann"), the_chair())
    wait(1m)
    set_peer("smtp", each(Trouble.all).response())
    endorse(["Ann", "Bo", "Cy"])
    revise(ann, "Nearly everywhere.", post(ann))
    for name in ["Di", "Ed"] { object(name, number: 2) }
    chair.send(Server.taking_part.clear_concern(2, 1, "Settled."))
    chair.send(Server.roster.retire(listed("Ed").id))
    for is_disabled in [true, false] {
      chair.send(Server.people.set_disabled(listed("Cy").id, is_disabled))
    }

    days = each(3, 9, 10, 59, 60, 1_000)
    wait(24h * days + 1h)

    notices: [(Str, Bool, List<Int>)] = [
      ("#1 has a majority", days < 10, [1, 1, 1, 1, 1]),
      ("#1 has passed", days >= 10, [1, 1, 1, 1, 1]),
      ("#2 is open", days < 60, [0, 1, 1, 1, 1]),
      ("#2 has been revised", days < 60, [0, 1, 1, 1, 1]),
      ("#2 has a new blocking concern", true, [1, 0, 0, 0, 0]),
      ("#2 no longer has your concern", true, [0, 0, 0, 0, 1]),
      ("#2 will lapse", 53 <= days < 60, [1, 1, 1, 1, 1]),
      ("#2 has lapsed", days >= 60, [1, 1, 1, 1, 1]),
      ("retired you", true, [0, 0, 0, 0, 1]),
      ("disabled your account", true, [0, 0, 1, 0, 0]),
    ]
    since = relay_returns()
    for (words, is_true, readers) in notices {
      expect (words, mails(since, words))
        == (words, if is_true { readers } else { [0, 0, 0, 0, 0] })
    }
  })
}

test "a deadline that has gone by isn't mailed, though its proposal is still open" with scenarios {
  play(() => {
    (ann, bo, _) = three_with_a_proposal()
    wait(1m)
    set_peer("smtp", :down)
    all_endorse([ann, bo])
    wait(24h * 10 + 6h)
    expect outcome() is :open
    expect mails(relay_returns(), "", ["Ann", "Bo", "Cy"]) == [0, 0, 0]
  })
}
