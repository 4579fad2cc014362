// People acting at the same moment, stale screens, bad networks and crashes.
import calls { Edit, Seen }
import sim
import tasks
import test_tabs { css }
import server/scenarios {
  Call, TestClient, becomes_true, checkpoint, kill, move_clock, start, wait,
}
import ./account
import ./change_log
import ./discussion { Deed }
import ./main { play }
import ./people
import ./proposal { Remark, Wording }
import ./proposals
import ./scenes {
  admitted, all_endorse, comment, invited, listed, mails, outcome, period_end, post, reopening_by,
  revise, set_allowance, signed_in, the_chair, three_with_a_proposal, wait_until,
}
import ./taking_part

fn deeds(reader: TestClient) -> List<Deed> {
  reader.send(Server.discussion.thread(1)).entries.map(entry => entry.deed)
}

// A simulation of the whole server only gets a few orders. So each race also takes generated
// delays, which are short enough for the calls to overlap, and each of those runs has an order of
// its own.
type Delay = Int where 0 <= it <= 8

// Returns the status of each call. It's 400 if what was seen has changed, and 403 if it came too
// late.
fn race(racers: [Call], delays: [Delay]) -> List<Int> {
  simulate(only: [], () => {
    tasks.map_index(racers.size, i => {
      wait(1ms * delays[i])
      racers[i].send().status()
    })
  })
}

fn endorsement(voter: TestClient) -> Call {
  ballot = voter.send(Server.proposals.one(1)).ballot
  voter.new_call(Server.taking_part.endorse(Seen.of(ballot)))
}

test "five people endorse at once, and the period begins once" (delays: [Delay; 5]) with scenarios {
  set_time_limit(5m)
  play(() => {
    voters = ["Ann", "Bo", "Cy", "Di", "Ed"].map(name => admitted(name))
    _ = post(voters[0])
    expect race(voters.map(endorsement), delays).all(status => status == 200)
    expect voters[0].send(Server.proposals.one(1)).summary.progress.support == 5
    expect deeds(voters[0]).count(deed => deed is :reached(_)) == 1
  })
}

test "a late endorsement never shuts out a concern that it races" (delays: [Delay; 2])
    with scenarios {
  set_time_limit(5m)
  play(() => {
    (ann, bo, cy) = three_with_a_proposal()
    all_endorse([ann, bo])
    wait(24h * 11)
    objection = bo.new_call(Server.taking_part.raise_concern(1, "Stop!"))
    expect race([endorsement(cy), objection], delays) == [200, 200]
    progress = ann.send(Server.proposals.one(1)).summary.progress
    expect progress.stage is :blocked and progress.period is :stopped
  })
}

test "an endorsement that races a revision never counts for the new words" (delays: [Delay; 2])
    with scenarios {
  set_time_limit(5m)
  play(() => {
    (ann, bo, _) = three_with_a_proposal()
    seen = ann.send(Server.proposals.one(1)).wording
    revising = Server.taking_part.revise(1, Edit.of(seen, Wording { ..seen, body: "Nowhere." }))
    statuses = race([endorsement(bo), ann.new_call(revising)], delays)
    expect statuses == if deeds(bo).has(:endorsed) { [200, 200] } else { [400, 200] }
    revised = ann.send(Server.proposals.one(1))
    expect revised.wording.body == "Nowhere." and revised.summary.progress.support == 0
  })
}

test "of three comments that race for the last of an allowance, one is taken" (delays: [Delay; 3])
    with scenarios {
  set_time_limit(5m)
  play(() => {
    (_, bo, _) = three_with_a_proposal()
    set_allowance(20)
    comment(bo, times: 19)
    racers = List.filled_by(3, _ => bo.new_call(Server.taking_part.comment(1, "Me too.")))
    expect race(racers, delays).sorted() == [200, 403, 403]
  })
}

test "of two corrections that race, one is taken and the other is told" (delays: [Delay; 2])
    with scenarios {
  set_time_limit(5m)
  play(() => {
    (_, bo, _) = three_with_a_proposal()
    comment(bo)
    tries: [Remark] = ["Not me.", "Nor me."]
    statuses = race(
      tries.map(words => bo.new_call(Server.taking_part.correct(1, 1, Edit.of("Me too.", words)))),
      delays,
    )
    expect statuses.sorted() == [200, 400]
    winner = if statuses[0] == 200 { 0 } else { 1 }
    expect deeds(bo) == [:posted, :commented(tries[winner]), :corrected]
  })
}

test "of two maintainers who race for a name, one gets it" (delays: [Delay; 2]) with scenarios {
  set_time_limit(5m)
  play(() => {
    racers =
      ["Ann", "Bo"].map(name => admitted(name).new_call(Server.account.rename(Edit.of(name, "Cy"))))
    expect race(racers, delays).sorted() == [200, 400]
  })
}

test "of two maintainers who race to reopen a proposal, one does" (delays: [Delay; 2])
    with scenarios {
  set_time_limit(5m)
  play(() => {
    _ = three_with_a_proposal()
    wait(24h * 61)
    racers = ["Bo", "Cy"]
      .map(signed_in)
      .map(it => it.new_call(Server.taking_part.reopen(reopening_by(it))))
    expect race(racers, delays).sorted() == [200, 403]
    expect the_chair().send(Server.proposals.open()).map(it => it.number) == [2]
  })
}

test "a concern that races the deadline either blocks the proposal or is refused" (
  delays: [Delay; 1],
) with scenarios {
  set_time_limit(5m)
  play(() => {
    (ann, bo, cy) = three_with_a_proposal()
    all_endorse([ann, cy])
    ends_at = period_end()
    wait_until(ends_at - 8ms)
    statuses = race([bo.new_call(Server.taking_part.raise_concern(1, "Stop!"))], delays)
    wait(1m)

    last = copy (bo.send(Server.discussion.thread(1)).entries.last() else panic("it was posted"))
    if statuses == [200] {
      expect outcome() is :open and last.deed == :reached(:period_stopped) and last.at < ends_at
    } else {
      expect statuses == [403] and outcome() == :passed(ends_at) and last.deed == :reached(:passed)
    }
  })
}

test "a concern is too late even if the job that passes the proposal hasn't run yet"
    with scenarios {
  play(() => {
    (ann, bo, cy) = three_with_a_proposal()
    all_endorse([ann, cy])
    move_clock(240h)
    expect bo.send(Server.taking_part.raise_concern(1, "Wait!")) fails e
      and e.message == "This proposal has already passed."
    expect bo.send(Server.proposals.open()).is_empty()
    wait(5s)
    expect deeds(bo).count(deed => deed is :reached(:passed)) == 1
  })
}

// One simulation only tries 110 single faults, and a concern with its mail has more. So two tests
// share the kinds out. If `stet test --thorough` calls either "partly tested", split it again.
const crashes_and_errors: [sim.FaultKind] = [:crash, :power_loss, :error]

test "a concern is saved once, even if the server crashes or its disk fails" with scenarios {
  check_concern_is_saved_once(only: crashes_and_errors)
}

test "a concern is saved once through every other kind of fault" with scenarios {
  set_time_limit(5m)
  check_concern_is_saved_once(except: crashes_and_errors)
}

fn check_concern_is_saved_once(
  only: [sim.FaultKind] = sim.FaultKind.all,
  except: [sim.FaultKind] = [],
) {
  play(() => {
    (ann, bo, cy) = three_with_a_proposal()
    all_endorse([ann, cy])
    wait(1m)
    (same_call, raising) =
      (bo.with_header("idempotency-key", "k1"), Server.taking_part.raise_concern(1, "No."))
    _ = simulate(only: only, except: except, () => same_call.post_call(raising))
    same_call.send(raising)
    kill()
    start([])
    progress = ann.send(Server.proposals.one(1)).summary.progress
    expect progress.live_concerns == 1 and progress.period is :stopped
  })
}

// ## Through the page

test "a proposal is posted once, whatever the network does" with scenarios, test_tabs {
  play(() => {
    ann = admitted("Ann")
    tab = ann.open_tab("/new")
    tab.type("Title", "Use tabs")
    tab.type("What do you propose, and why?", "They're smaller.")
    tab.reload()
    tab.set_network(each(:lost_request(1), :lost_reply(1), :repeat(5s)))
    tab.click("Post proposal")
    wait(45s)
    expect ann.send(Server.proposals.open()).size == 1 and tab.address() == "/proposals/1"
  })
}

test "Endorse is stopped once if the words changed while the page was open"
    with scenarios, test_tabs {
  play(() => {
    (ann, bo, _) = three_with_a_proposal()
    tab = bo.open_tab("/proposals/1")
    revise(ann, "Nowhere.")
    expect becomes_true(10s, () => tab.is_visible("Nowhere."))
    tab.click("Endorse")
    expect tab.has_text(css("body"), "has changed since") and not deeds(bo).has(:endorsed)
    tab.click("Endorse")
    expect deeds(bo).has(:endorsed)
  })
}

test "someone whose concern arrives too late is told, and keeps their words"
    with scenarios, test_tabs {
  play(() => {
    (ann, bo, cy) = three_with_a_proposal()
    all_endorse([ann, cy])
    wait(240h - 3s)
    tab = bo.open_tab("/proposals/1")
    tab.type("Your reply", "One more thing.")
    tab.set_network(:offline)
    tab.click("Raise as a blocking concern")
    wait(5s)
    tab.set_network(:ok)
    wait(20s)
    expect tab.has_text(css("body"), "This proposal has already passed.")
    expect tab.has_text(css("body"), "One more thing.")
  })
}

test "two chairs who disable someone at once leave one entry, and send one mail" (
  delays: [Delay; 2],
) with scenarios {
  set_time_limit(5m)
  play(() => {
    (_, chairs) = (admitted("Di"), [the_chair(), invited("mal", :chair).0])
    (disabling, since) = (Server.people.set_disabled(listed("Di").id, true), checkpoint())
    expect race(chairs.map(it => it.new_call(disabling)), delays) == [200, 200]
    log = the_chair().send(Server.change_log.page(1)).entries.map(it => it.change)
    expect log is [:disabled(_), :retired(_), :admitted(_, _)]
    expect mails(since, "", ["Di"]) == [1]
  })
}
