// Reopening a lapsed proposal. Days count from the posting of the first one.
import calls { Seen }
import test_tabs { css }
import server/scenarios { checkpoint, move_clock, wait }
import ./discussion { LiveConcern }
import ./main { play }
import ./proposals { Details }
import ./roster
import ./scenes {
  endorse, five_with_a_proposal, joined, lapsed_with_a_concern, listed, mails, names_on, object,
  outcome, period_end, post, reopen, reopening_by, revise, set_allowance, signed_in, the_chair,
  wait_until,
}
import ./taking_part

fn details(number: Int) -> Details { the_chair().send(Server.proposals.one(number)) }

fn concerns(number: Int) -> List<LiveConcern> {
  the_chair().send(Server.discussion.thread(number)).concerns
}

test "a reopened proposal has a fresh roll, and is blocked by the concern that was live"
    with scenarios {
  play(() => {
    day_0 = lapsed_with_a_concern()
    (lapsed, since) = (details(1), checkpoint())
    expect reopen("Bo") == 2
    new = details(2)
    expect new.summary.author == "Bo" and names_on(new.summary.roll) == ["Bo", "Flo"]
    expect new.wording == lapsed.wording and new.summary.progress.support == 0
    expect new.summary.term_ends_at == new.summary.opened_at + 24h * 60
    expect concerns(2).map(it => (it.author, it.text, it.raised_at, it.is_carried))
      == [("Di", "It's slow.", concerns(1)[0].raised_at, true)]
    expect listed("Di").standing is :away and listed("Bo").standing is :active
    expect mails(since, "Proposal #2 is open") == [1, 0, 1, 1, 1]

    endorse(["Bo", "Flo"], 2)
    expect details(2).summary.progress.period is :stopped
    clearing = Server.taking_part.clear_concern(2, 0, "Settled.")
    for name in ["Bo", "Flo"] {
      expect signed_in(name).send(clearing) fails e and e.message.contains("Only its author")
    }

    wait_until(day_0 + 24h * 102)
    signed_in("Di").send(clearing)
    day_112 = period_end(2)
    wait_until(day_0 + 24h * 112 + 1m)
    expect outcome(2) == :passed(day_112)
    expect outcome(1) == :lapsed(day_0 + 24h * 60) and concerns(1).map(it => it.author) == ["Di"]
    expect details(1).reopened_as == 2 and details(2).reopened_from == 1
  })
}

test "a retiree's concern is carried through every reopening, once" with scenarios {
  play(() => {
    day_0 = lapsed_with_a_concern()
    endorse(["Bo", "Flo"], reopen("Bo"))
    the_chair().send(Server.roster.retire(listed("Di").id))
    wait_until(day_0 + 24h * 160 + 1m)
    expect outcome(2) == :lapsed(details(2).summary.opened_at + 24h * 60)
    expect reopen("Flo", 2) == 3
    expect concerns(3).map(it => (it.author, it.raised_at)) == [("Di", concerns(1)[0].raised_at)]
    expect reopen("Flo", 1) fails e
      and e.message == "This proposal has already been reopened, as #2."
    since = checkpoint()
    the_chair().send(Server.taking_part.clear_concern(3, 0, "Di has left."))
    expect mails(since, "Proposal #3 no longer has your concern") == [0, 0, 0, 1, 0]
    expect concerns(3).is_empty()
  })
}

test "only a lapsed proposal is reopened, with its final words, even before the job has run"
    with scenarios {
  play(() => {
    day_0 = five_with_a_proposal()
    ann = signed_in("Ann")
    revise(ann, "Nowhere.")
    endorse(["Ann", "Cy", "Di"], post(ann))
    ann.send(Server.taking_part.withdraw(post(ann), "Never mind."))
    wait_until(day_0 + 24h * 60 - 1m)
    for number in 1..=3 {
      expect reopen("Bo", number) fails e and e.message == "Only a lapsed proposal can be reopened."
      expect signed_in("Bo").send(Server.proposals.one(number)).reopening is none
    }

    move_clock(1m)
    expect details(reopen("Bo")).wording.body == "Nowhere."
  })
}

test "only a current maintainer reopens one, and a newcomer learns nothing by trying"
    with scenarios {
  play(() => {
    _ = lapsed_with_a_concern()
    the_chair().send(Server.roster.retire(listed("Ed").id))
    refusal = "Only a current maintainer can reopen a proposal."
    for name in ["Ed", "chair"] {
      expect reopen(name) fails e and e.message == refusal
      expect signed_in(name).send(Server.proposals.one(1)).reopening is none
    }

    (bo, newcomer) = (signed_in("Bo"), joined("Mal"))
    _ = reopen("Bo")
    for number in 1..=3 {
      expect newcomer.send(Server.taking_part.reopen(reopening_by(bo, number))) fails e
        and e.message == refusal
    }
  })
}

test "reopening uses the reopener's allowance, and a carried concern isn't its author's first"
    with scenarios {
  play(() => {
    _ = lapsed_with_a_concern()
    set_allowance(20)
    (bo, di) = (signed_in("Bo"), signed_in("Di"))
    other = post(signed_in("Flo"))
    for round in 0..20 {
      bo.send(Server.taking_part.comment(other, "Me too."))
      if round > 0 { di.send(Server.taking_part.comment(other, "Me too.")) }
    }

    expect reopen("Bo") fails e and e.message.contains("allowance")
    number = reopen("Flo")
    di.send(Server.taking_part.comment(number, "That's my last."))
    object("Di", number: number)
    expect object("Di", number: number) fails e and e.message.contains("allowance")
  })
}

test "a reopening is refused if the roll isn't the one that was shown" with scenarios {
  play(() => {
    _ = lapsed_with_a_concern()
    bo = signed_in("Bo")
    shown = bo.send(Server.proposals.one(1)).reopening else panic("he may reopen it")
    expect names_on(shown.roll) == ["Bo", "Flo"]
    signed_in("Cy").send(Server.roster.come_back())
    expect bo.send(Server.taking_part.reopen(Seen.of(shown))) fails e and e.kind is :invalid
    expect names_on(details(reopen("Bo")).summary.roll) == ["Bo", "Cy", "Flo"]
  })
}

test "someone who is away sees the roll and reopens, and the two pages link to each other"
    with scenarios, test_tabs {
  play(() => {
    _ = lapsed_with_a_concern()
    tab = signed_in("Bo").open_tab("/proposals/1")
    tab.click("Reopen…")
    expect tab.texts(css("dialog .roll dd")) == ["Bo", "Flo"]
    expect tab.has_text(css("dialog"), "It will need 2 of these 2.")
    tab.click("Reopen proposal")
    expect tab.address() == "/proposals/2"
    expect tab.texts(css(".concern .row > *"))[..3] == ["Di", "Mar 2, 2027", "Carried over"]

    tab.click("Reopened from #1")
    expect tab.is_visible("Lapsed with 1 live concern") and not tab.is_visible("Reopen…")
    expect not tab.is_visible("Carried over")
    tab.click("Reopened as #2")
    expect tab.is_visible("Blocked by 1 concern")
  })
}

test "whoever is second to press Reopen is told the new proposal's number"
    with scenarios, test_tabs {
  play(() => {
    _ = lapsed_with_a_concern()
    tab = signed_in("Flo").open_tab("/proposals/1")
    tab.click("Reopen…")
    expect tab.has_text(css("dialog"), "a proposal that's reopened now can't pass")
    tab.set_network(:offline)
    tab.click("Reopen proposal")
    _ = reopen("Bo")
    tab.set_network(:ok)
    wait(20s)
    expect tab.has_text(css("body"), "This proposal has already been reopened, as #2.")
  })
}
