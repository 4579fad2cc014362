import server/scenarios { kill, move_clock, start, wait }
import ./main { play }
import ./people
import ./proposals
import ./roster
import ./scenes {
  admitted, all_endorse, listed, object, outcome, period_end, the_chair, three_with_a_proposal,
}

test "a proposal passes ten days after it gets a majority from two employers" with scenarios {
  play(() => {
    (ann, bo, cy) = three_with_a_proposal()
    all_endorse([ann])
    wait(48h)
    all_endorse([cy])
    wait(240h - 1m)
    expect outcome() is :open
    wait(1m)
    expect outcome() is :passed(_)

    too_late = "This proposal has already passed."
    expect bo.send(Server.taking_part.raise_concern(1, "Wait!")) fails e and e.message == too_late
    expect cy.send(Server.taking_part.take_back(1)) fails e and e.message == too_late
  })
}

test "two colleagues can't pass a proposal by a zero-width space in their employer's name"
    with scenarios {
  play(() => {
    (ann, bo) = (admitted("Ann", "Red Hat"), admitted("Bo", "Red\u{200b}Hat"))
    all_endorse([ann, bo], scenes.post(ann))
    wait(24h * 11)
    expect outcome() is :open
  })
}

test "nor by a curly apostrophe, a comma or a Cyrillic letter that looks Latin" with scenarios {
  play(() => {
    (hers, his) = each(("O'Reilly", "O’Reilly"), ("Acme, Inc.", "Acme Inc"), ("Acme", "A\u{441}me"))
    (ann, bo) = (admitted("Ann", hers), admitted("Bo", his))
    all_endorse([ann, bo], scenes.post(ann))
    wait(24h * 11)
    expect outcome() is :open
  })
}

test "losing the majority, even briefly, starts the period over" with scenarios {
  play(() => {
    (ann, _, cy) = three_with_a_proposal()
    all_endorse([ann, cy])
    wait(24h * 9)
    cy.send(Server.taking_part.take_back(1))
    all_endorse([cy])
    wait(24h * 9)
    expect outcome() is :open
    wait(24h)
    expect outcome() is :passed(_)
  })
}

test "only its author clears a concern, or the chair with a reason" with scenarios {
  play(() => {
    (ann, bo, cy) = three_with_a_proposal()
    all_endorse([ann, cy])
    for text in ["Too slow.", "Too ugly."] { bo.send(Server.taking_part.raise_concern(1, text)) }
    expect ann.send(Server.taking_part.clear_concern(1, 0, "It's fine.")) fails e
      and e.message == "Only its author or the chair can clear a concern."
    expect bo.send(Server.taking_part.clear_concern(1, each(-1, 2), none)) fails e
      and e.message == "There's no such concern."
    bo.send(Server.taking_part.clear_concern(1, 0, none))
    wait(24h * 11)
    expect outcome() is :open

    expect the_chair().send(Server.taking_part.clear_concern(1, 1, none)) fails e
      and e.message.contains("Say why")
    the_chair().send(Server.taking_part.clear_concern(1, 1, "Bo has left."))
    wait(240h)
    expect outcome() is :passed(_)
  })
}

test "a later arrival can block but not endorse, and a retiree keeps their seat" with scenarios {
  play(() => {
    (ann, bo, _) = three_with_a_proposal()
    di = admitted("Di")
    expect all_endorse([each(di, the_chair())]) fails e
      and e.message.contains("aren't on this proposal's roll")
    di.send(Server.taking_part.raise_concern(1, "We tried that."))

    the_chair().send(Server.roster.retire(listed("Bo").id))
    all_endorse([bo])
    expect all_endorse([bo]) fails e and e.message == "You've already endorsed this proposal."
    blocking = Server.taking_part.raise_concern(scenes.post(ann), "No.")
    expect bo.send(blocking) fails e
      and e.message == "Only a current maintainer can raise a concern."
  })
}

test "a retiree with no seat can still withdraw a concern that they raised" with scenarios {
  play(() => {
    (_, di) = (three_with_a_proposal(), admitted("Di"))
    di.send(Server.taking_part.raise_concern(1, "We tried that."))
    the_chair().send(Server.roster.retire(listed("Di").id))
    di.send(Server.taking_part.clear_concern(1, 0, none))
    expect di.send(Server.proposals.one(1)).summary.progress.live_concerns == 0
    expect listed("Di").standing is :retired
  })
}

test "a retired chair with no seat can comment, clear and withdraw, but not object or endorse"
    with scenarios {
  play(() => {
    (ann, _, _) = (admitted("Ann", "Acme"), admitted("Bo", "Acme"), admitted("Cy", "Birch"))
    (_, ed, chair) = (admitted("Di"), admitted("Ed"), the_chair())
    chair.send(Server.people.set_role(listed("Ed").id, :chair))
    chair.send(Server.roster.retire(listed("Ed").id))
    _ = scenes.post(ann)
    object("Di")

    ed.send(Server.taking_part.comment(1, "Hello."))
    ed.send(Server.taking_part.clear_concern(1, 0, "Settled."))
    expect object("Ed") fails e and e.message == "Only a current maintainer can raise a concern."
    expect all_endorse([ed]) fails e and e.message.contains("aren't on this proposal's roll")
    ed.send(Server.taking_part.withdraw(1, "It's superseded."))
    expect outcome() is :withdrawn(_) and listed("Ed").standing is :retired
  })
}

test "a period that ends while the server is down is dated by its deadline" with scenarios {
  play(() => {
    (ann, _, cy) = three_with_a_proposal()
    all_endorse([ann, cy])
    ends_at = period_end()
    kill()
    move_clock(24h * 14)
    start([])
    expect outcome() == :passed(ends_at)
  })
}

test "endorsing and raising a concern keep a maintainer active" with scenarios {
  play(() => {
    (_, bo, cy) = three_with_a_proposal()
    wait(24h * 20)
    all_endorse([bo])
    cy.send(Server.taking_part.raise_concern(1, "No."))
    wait(24h * 80)
    expect ["Ann", "Bo", "Cy"].map(name => listed(name).standing) == [:away, :active, :active]
  })
}
