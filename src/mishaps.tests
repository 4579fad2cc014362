// People acting at the same moment, stale screens, bad networks and crashes.
import calls { Seen }
import tasks
import test_tabs { css }
import server/scenarios { TestClient, becomes_true, kill, move_clock, start, wait }
import ./discussion { Deed }
import ./main { play }
import ./proposals
import ./revising { revise }
import ./rolls
import ./roster { admitted, the_chair }
import ./taking_part { all_endorse, outcome, three_with_a_proposal }

fn deeds(reader: TestClient) -> List<Deed> {
  reader.send(Server.discussion.thread(1)).entries.map(entry => entry.deed)
}

test "five people endorse at once, and the period begins once" with scenarios {
  play(() => {
    voters = ["Ann", "Bo", "Cy", "Di", "Ed"].map(name => admitted(name))
    ballot = voters[0].send(Server.proposals.one(rolls.post(voters[0]))).ballot
    endorsing = Server.taking_part.endorse(Seen.of(ballot))
    simulate(only: [], () => {
      replies = tasks.map_index(voters.size, i => voters[i].post_call(endorsing))
      expect replies.all(reply => reply.status() == 200)
    })

    expect voters[0].send(Server.proposals.one(1)).summary.progress.support == 5
    expect deeds(voters[0]).count(deed => deed is :reached(_)) == 1
  })
}

test "of a deciding endorsement and a concern that race, exactly one wins" with scenarios {
  play(() => {
    (ann, bo, cy) = three_with_a_proposal()
    all_endorse([ann, bo])
    wait(24h * 11)
    ballot = cy.send(Server.proposals.one(1)).ballot
    racers = [
      (cy, Server.taking_part.endorse(Seen.of(ballot))),
      (bo, Server.taking_part.raise_concern(1, "Stop!")),
    ]
    first = each(0, 1)
    simulate(only: [], () => {
      replies =
        tasks.map_index(2, i => racers[(first + i) % 2].0.post_call(racers[(first + i) % 2].1))
      (has_endorsed, has_blocked) =
        (replies[first].status() == 200, replies[1 - first].status() == 200)
      expect has_endorsed != has_blocked
      expect (outcome() is :passed(_)) == has_endorsed
    })
  })
}

test "a concern is too late even if the job that passes the proposal hasn't run yet"
    with scenarios {
  play(() => {
    (ann, bo, cy) = three_with_a_proposal()
    all_endorse([ann, cy])
    move_clock(240h)
    expect bo.send(Server.taking_part.raise_concern(1, "Wait!")) fails e
      and e.message == "This proposal has already passed."
    expect bo.send(Server.proposals.open()).is_empty()
    wait(5s)
    expect deeds(bo).count(deed => deed is :reached(:passed)) == 1
  })
}

test "a concern is saved once, even if the server crashes or its disk fails" with scenarios {
  play(() => {
    (ann, bo, cy) = three_with_a_proposal()
    all_endorse([ann, cy])
    wait(1m)
    (same_call, raising) =
      (bo.with_header("idempotency-key", "k1"), Server.taking_part.raise_concern(1, "No."))
    _ = simulate(() => same_call.post_call(raising))
    same_call.send(raising)
    kill()
    start([])
    progress = ann.send(Server.proposals.one(1)).summary.progress
    expect progress.live_concerns == 1 and progress.period is :stopped
  })
}

// ## Through the page

test "a proposal is posted once, whatever the network does" with scenarios, test_tabs {
  play(() => {
    ann = admitted("Ann")
    tab = ann.open_tab("/new")
    tab.type("Title", "Use tabs")
    tab.type("What do you propose, and why?", "They're smaller.")
    tab.reload()
    tab.set_network(each(:lost_request(1), :lost_reply(1), :repeat(5s)))
    tab.click("Post proposal")
    wait(45s)
    expect ann.send(Server.proposals.open()).size == 1 and tab.address() == "/proposals/1"
  })
}

test "Endorse is stopped once if the words changed while the page was open"
    with scenarios, test_tabs {
  play(() => {
    (ann, bo, _) = three_with_a_proposal()
    tab = bo.open_tab("/proposals/1")
    revise(ann, "Nowhere.")
    expect becomes_true(10s, () => tab.is_visible("Nowhere."))
    tab.click("Endorse")
    expect tab.has_text(css("body"), "has changed since") and not deeds(bo).has(:endorsed)
    tab.click("Endorse")
    expect deeds(bo).has(:endorsed)
  })
}

test "someone whose concern arrives too late is told, and keeps their words"
    with scenarios, test_tabs {
  play(() => {
    (ann, bo, cy) = three_with_a_proposal()
    all_endorse([ann, cy])
    wait(240h - 3s)
    tab = bo.open_tab("/proposals/1")
    tab.type("Your reply", "One more thing.")
    tab.set_network(:offline)
    tab.click("Raise as a blocking concern")
    wait(5s)
    tab.set_network(:ok)
    wait(20s)
    expect tab.has_text(css("body"), "This proposal has already passed.")
    expect tab.has_text(css("body"), "One more thing.")
  })
}
