// How a proposal gets its second employer, and what that does to its comment period.
import server/scenarios { Checkpoint, checkpoint, wait }
import ./account { signed_in }
import ./discussion { Deed }
import ./main { play }
import ./proposals
import ./roster { the_chair }
import ./taking_part { all_endorse, outcome, three_with_a_proposal }

fn deadline() -> Moment {
  period = the_chair().send(Server.proposals.one(1)).summary.progress.period
  :running(ends_at) = period else panic("no comment period is running")
  ends_at
}

fn milestones() -> List<Deed> {
  entries = the_chair().send(Server.discussion.thread(1)).entries
  entries.map(entry => entry.deed).filter(deed => deed is :reached(_))
}

fn all_were_mailed_once(since: Checkpoint, words: Str) -> Bool {
  wait(10s)
  ["Ann", "Bo", "Cy"].all(name => {
    since.outgoing_calls("MAIL {name}@example.com").map(it => it.body.contains(words)) == [true]
  })
}

test "a second employer that comes during the period restarts nothing" with scenarios {
  play(() => {
    (ann, bo, cy) = three_with_a_proposal()
    all_endorse([ann, bo])
    day_10 = deadline()
    wait(24h * 9)
    all_endorse([cy])
    wait(24h)
    expect outcome() == :passed(day_10)
  })
}

test "one that comes 690 days after it starts a fresh period, in which anyone can object"
    with scenarios {
  play(() => {
    (ann, bo, _) = three_with_a_proposal()
    all_endorse([ann, bo])
    day_10 = deadline()
    wait(24h * 700)
    since = checkpoint()
    all_endorse([signed_in("Cy")])
    expect outcome() is :open
    expect all_were_mailed_once(since, "raise it before Thu, 08 Feb 2029 09:00")
    day_710 = deadline()
    expect milestones() == [
      :reached(:period_started(day_10)),
      :reached(:period_ended),
      :reached(:period_started(day_710)),
    ]

    wait(240h - 1m)
    expect outcome() is :open
    is_opposed = each(false, true)
    if is_opposed {
      signed_in("Bo").send(Server.taking_part.raise_concern(1, "It's out of date."))
    }

    wait(1m)
    expect outcome() == if is_opposed { :open } else { :passed(day_710) }
  })
}
