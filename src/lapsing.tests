// What happens at the end of a term. Days count from the posting of the first proposal.
import test_tabs { css }
import server/scenarios { checkpoint, kill, move_clock, start, wait }
import ./discussion { Deed }
import ./main { play }
import ./proposals
import ./scenes {
  admitted, all_endorse, endorse, five_with_a_proposal, mails, object, outcome, period_end, post,
  record_at, revise, set_limits, signed_in, the_chair, three_with_a_proposal, wait_until,
}
import ./taking_part

fn last_entries(count: Int) -> List<(Deed, Moment)> {
  entries = the_chair().send(Server.discussion.thread(1)).entries
  entries[entries.size - count..].map(entry => (entry.deed, entry.at))
}

fn is_refused_as_lapsed(voter: Str) -> Bool {
  _ = endorse([voter]) catch refusal { return "{refusal}".contains("This proposal has lapsed.") }
  false
}

test "a proposal that has stalled lapses as its term ends, and everyone is told" with scenarios {
  play(() => {
    day_60 = five_with_a_proposal() + 24h * 60
    endorse(["Ann", "Cy"])
    wait_until(day_60 - 1m)
    expect outcome() is :open
    since = checkpoint()
    if each(true, false) { wait_until(day_60) } else { move_clock(1m) }
    expect is_refused_as_lapsed("Di") and outcome() == :lapsed(day_60)
    expect mails(since, "Proposal #1 has lapsed") == [1, 1, 1, 1, 1]
    expect last_entries(1) == [(:reached(:lapsed), day_60)]
    expect the_chair().send(Server.proposals.open()).is_empty()
  })
}

test "a lapse is dated when it was due, even if the server was down" with scenarios {
  play(() => {
    day_0 = five_with_a_proposal()
    endorse(["Ann", "Cy"])
    wait_until(day_0 + 24h * 50)
    since = checkpoint()
    kill()
    wait(24h * 20)
    start([])
    expect mails(since, "has lapsed") == [1, 1, 1, 1, 1] and since.outgoing_calls("MAIL").size == 5
    expect outcome() == :lapsed(day_0 + 24h * 60)
    expect last_entries(1) == [(:reached(:lapsed), day_0 + 24h * 60)]
  })
}

test "a period that's under way can finish, and pass the proposal" with scenarios {
  play(() => {
    day_0 = five_with_a_proposal()
    endorse(["Ann", "Cy"])
    wait_until(day_0 + 24h * each(50, 55))
    endorse(["Di"])
    ends_at = period_end()
    wait(24h * 11)
    expect outcome() == :passed(ends_at)
  })
}

type Stop = concern | taking_back | revision

test "whatever stops that period is taken, and lapses the proposal at that moment" with scenarios {
  play(() => {
    day_0 = five_with_a_proposal()
    endorse(["Ann", "Cy"])
    wait_until(day_0 + 24h * 55)
    endorse(["Di"])
    wait_until(day_0 + 24h * 62)
    (stop, since) = (each(Stop.all), checkpoint())
    match stop {
      :concern => object("Ed")
      :taking_back => signed_in("Cy").send(Server.taking_part.take_back(1))
      :revision => revise(signed_in("Ann"), "Nowhere.")
    }

    at = last_entries(3)[0].1
    expect at >= day_0 + 24h * 62 and outcome() == :lapsed(at)
    expect last_entries(2) == [(:reached(:period_stopped), at), (:reached(:lapsed), at)]
    expect the_chair().send(Server.discussion.thread(1)).concerns.map(it => it.author)
      == if stop is :concern { ["Ed"] } else { [] }
    expect mails(since, "has lapsed") == [1, 1, 1, 1, 1]
    expect mails(since, "concern", ["Ann"]) == [if stop is :concern { 1 } else { 0 }]
  })
}

test "a period that runs out short of two employers after the term lapses it then" with scenarios {
  play(() => {
    day_0 = five_with_a_proposal()
    wait_until(day_0 + 24h * 55)
    endorse(["Ann", "Bo", "Cy"])
    day_65 = period_end()
    wait(24h)
    record_at("Cy", "Acme")
    wait_until(day_0 + 24h * 63)
    if each(false, true) {
      endorse(["Di"])
      wait_until(day_65)
      expect outcome() == :passed(day_65)
      return
    }

    if each(true, false) { wait(72h) } else { move_clock(72h) }
    record_at("Cy", "Birch")
    expect outcome() == :lapsed(day_65)
    expect last_entries(2) == [(:reached(:period_ended), day_65), (:reached(:lapsed), day_65)]
  })
}

test "a proposal keeps its term through a new limit and a revision" with scenarios {
  play(() => {
    day_0 = five_with_a_proposal()
    wait_until(day_0 + 24h * 5)
    set_limits(term_days: 14)
    wait(24h)
    day_6 = the_chair().send(Server.proposals.one(post(signed_in("Bo")))).summary.opened_at
    wait_until(day_0 + 24h * 59)
    revise(signed_in("Ann"), "Nowhere.")
    wait(24h)
    expect outcome(1) == :lapsed(day_0 + 24h * 60) and outcome(2) == :lapsed(day_6 + 24h * 14)
  })
}

// ## On the page

test "a card and a page say when the term ends, and then how the proposal stood when it lapsed"
    with scenarios, test_tabs {
  play(() => {
    day_0 = five_with_a_proposal()
    endorse(["Ann", "Cy"])
    object("Di", "It's slow.")
    before = signed_in("Bo").open_tab("/")
    expect before.texts(css(".needs .blocking")) == ["1 concern to clear"]
    for address in ["/", "/proposals/1"] {
      before.visit(address)
      expect before.texts(css(".term")) == ["Its term ends on Apr 30, 2027, 9:00 AM."]
    }

    before.visit("/process")
    expect before.has_text(css(".steps"), "a term of 60 days")
    before.close()

    wait_until(day_0 + 24h * 60)
    tab = signed_in("Di").open_tab("/")
    expect tab.is_visible("No proposals are open.")
    tab.visit("/decisions")
    expect tab.texts(css("td")) == ["Use tabs #1", "Lapsed", "Apr 30, 2027", "Ann", "2 of 5", "2"]
    tab.visit("/proposals/1")
    expect tab.is_visible("Lapsed on Apr 30, 2027") and tab.is_visible("The proposal lapsed")
    expect tab.texts(css(".requirements p")) == [
      "Endorsed by 2 of 5.",
      "By its roll, it had support from 2 employers.",
      "1 concern was still live.",
      "No period was running.",
    ]
    expect tab.texts(css(".concern .prose")) == ["It's slow."]
    expect tab.count(css(".term, .vote, .concern button, textarea")) == 0
  })
}

test "after the term, they warn that stopping the period will lapse it" with scenarios, test_tabs {
  play(() => {
    day_0 = five_with_a_proposal()
    wait_until(day_0 + 24h * 55)
    endorse(["Ann", "Bo", "Cy"])
    record_at("Cy", "Acme")
    wait_until(day_0 + 24h * 60 - 1m)
    tab = signed_in("Ann").open_tab("/")
    expect tab.has_text(css(".term"), "Its term ends on")
    wait(2m)
    expect tab.has_text(css(".term"), "Stopping the comment period will lapse it.")
    for address in ["/proposals/1", "/proposals/1/revise"] {
      tab.visit(address)
      expect tab.texts(css(".term"))
        == ["Its term ended on Apr 30, 2027, 9:00 AM. Stopping the comment period will lapse it."]
    }

    tab.close()
    wait(24h * 5)
    lapsed = signed_in("Ann").open_tab("/proposals/1")
    expect lapsed.texts(css(".is-missing h3")) == ["Two employers", "10 days of final comment"]
    expect lapsed.has_text(css(".requirements"), "By the chair's records, it had only one.")
  })
}

test "a proposal that lapsed short of two employers says so" with scenarios, test_tabs {
  play(() => {
    (ann, bo, _) = three_with_a_proposal()
    all_endorse([ann, bo])
    wait(24h * 61)
    tab = signed_in("Cy").open_tab("/proposals/1")
    expect tab.is_visible("Lapsed on Apr 30, 2027")
    expect tab.texts(css(".requirements p")) == [
      "Endorsed by 2 of 3.",
      "By its roll, it had support from 1 employer.",
      "Nobody was blocking it.",
      "Ended on Mar 11, 2027, 9:00 AM, short of two employers.",
    ]
    expect tab.texts(css(".is-met h3")) == ["A majority of the roll", "No live concern"]
  })
}

test "so does one whose roll had only one, without the advice to post it again"
    with scenarios, test_tabs {
  play(() => {
    _ = post(admitted("Ann", "Acme"))
    wait(24h * 61)
    tab = signed_in("Ann").open_tab("/proposals/1")
    expect tab.texts(css(".requirements p"))[1] == "By its roll, it had support from 0 employers."
    expect tab.texts(css(".is-missing h3"))
      == ["A majority of the roll", "Two employers", "10 days of final comment"]
  })
}
