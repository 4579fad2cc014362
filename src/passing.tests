// How a proposal gets its second employer, and what that does to its comment period.
import test_tabs { css }
import server/scenarios { checkpoint, move_clock, wait }
import ./decisions
import ./discussion { Deed }
import ./main { play }
import ./proposals
import ./scenes {
  all_endorse, mails, outcome, period_end, record_at, set_limits, signed_in, the_chair,
  three_with_a_proposal,
}
import ./taking_part

const the_three: [Str] = ["Ann", "Bo", "Cy"]

fn milestones() -> List<Deed> {
  entries = the_chair().send(Server.discussion.thread(1)).entries
  entries.map(entry => entry.deed).filter(deed => deed is :reached(_))
}

test "a second employer that comes during the period restarts nothing" with scenarios {
  play(() => {
    (ann, bo, cy) = three_with_a_proposal()
    all_endorse([ann, bo])
    day_10 = period_end()
    wait(24h * 9)
    all_endorse([cy])
    wait(24h)
    expect outcome() == :passed(day_10)
  })
}

test "one that comes 340 days after it starts a fresh period, in which anyone can object"
    with scenarios {
  play(() => {
    set_limits(term_days: 365)
    (ann, bo, _) = three_with_a_proposal()
    all_endorse([ann, bo])
    day_10 = period_end()
    wait(24h * 350)
    since = checkpoint()
    all_endorse([signed_in("Cy")])
    expect outcome() is :open
    expect mails(since, "raise it before Thu, 24 Feb 2028 09:00", the_three) == [1, 1, 1]
    expect mails(since, "", the_three) == [1, 1, 1]
    day_360 = period_end()
    expect milestones() == [
      :reached(:period_started(day_10)),
      :reached(:period_ended),
      :reached(:period_started(day_360)),
    ]

    wait(240h - 1m)
    expect outcome() is :open
    is_opposed = each(false, true)
    if is_opposed {
      signed_in("Bo").send(Server.taking_part.raise_concern(1, "It's out of date."))
    }

    wait(1m)
    expect outcome() == if is_opposed { :open } else { :passed(day_360) }
  })
}

// ## Changes of job

test "endorsers who have become colleagues wait for a second employer, and then a fresh period"
    with scenarios, test_tabs {
  play(() => {
    (ann, bo, cy) = three_with_a_proposal()
    all_endorse([ann, cy])
    day_10 = period_end()
    wait(24h * 4)
    record_at("Cy", "Acme")
    wait(24h * 6)
    expect outcome() is :open
    tab = bo.open_tab("/proposals/1")
    expect tab.texts(css(".stage")) == ["Needs a second employer"]
    expect tab.texts(css(".is-missing h3")) == ["Two employers", "10 days of final comment"]
    expect tab.has_text(css("aside"), "Cy now works for Acme.")
    tab.visit("/")
    expect tab.texts(css(".needs li")) == ["a second employer", "a fresh comment period"]
    expect tab.is_visible("For you 0")
    tab.close()

    wait(48h)
    since = checkpoint()
    record_at("Cy", "Birch")
    expect mails(since, "raise it before Tue, 23 Mar 2027 09:00", the_three) == [1, 1, 1]
    expect mails(since, "", the_three) == [1, 1, 1]
    day_22 = period_end()
    wait(240h)
    expect outcome() == :passed(day_22)
    expect milestones() == [
      :reached(:period_started(day_10)),
      :reached(:period_ended),
      :reached(:period_started(day_22)),
      :reached(:passed),
    ]
  })
}

test "a move that's undone during the period restarts nothing" with scenarios {
  play(() => {
    (ann, _, cy) = three_with_a_proposal()
    all_endorse([ann, cy])
    day_10 = period_end()
    for company in ["Acme", "Cedar"] {
      wait(24h * 4)
      record_at("Cy", company)
    }

    wait(48h)
    expect outcome() == :passed(day_10)
  })
}

test "a move that's recorded after the deadline is too late, whether or not the job has run"
    with scenarios {
  play(() => {
    (ann, _, cy) = three_with_a_proposal()
    all_endorse([ann, cy])
    day_10 = period_end()
    if each(true, false) { wait(240h) } else { move_clock(240h) }
    record_at("Cy", "Acme")
    expect outcome() == :passed(day_10)
    expect ann.send(Server.proposals.one(1)).summary.progress.employers == 2
    expect ann.send(Server.decisions.list())[0].employers == 2
  })
}

test "colleagues on the roll can't pass a proposal by one of them moving"
    with scenarios, test_tabs {
  play(() => {
    (ann, bo, cy) = three_with_a_proposal()
    all_endorse([ann, bo])
    wait(24h * 4)
    record_at("Bo", "Cedar")
    wait(24h * 6)
    tab = cy.open_tab("/")
    tab.click("For you 1")
    expect tab.texts(css(".stage")) == ["Needs a second employer"]
  })
}
