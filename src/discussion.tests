import server/scenarios { wait }
import ./main { play }
import ./rolls
import ./roster { listed, the_chair }
import ./taking_part { all_endorse, three_with_a_proposal }

test "a comment keeps its author active, and doesn't hold up the period" with scenarios {
  play(() => {
    (ann, bo, cy) = three_with_a_proposal()
    all_endorse([ann, cy])
    wait(24h * 9)
    bo.send(Server.taking_part.comment(1, "Fine by me."))
    wait(24h * 85)
    expect listed("Bo").standing is :active and listed("Cy").standing is :away

    told = the_chair().send(Server.discussion.thread(1)).entries
    expect told.map(entry => entry.who) == ["Ann", "Ann", "Cy", "", "Bo", ""]
    expect told[3].deed == :reached(:period_started(told[3].at + 240h))
    expect told[5].deed == :reached(:passed) and told[5].at == told[3].at + 240h
  })
}

test "the chair can comment, but a retiree can't on a proposal that opened without them"
    with scenarios {
  play(() => {
    (ann, bo, _) = three_with_a_proposal()
    the_chair().send(Server.roster.retire(listed("Bo").id))
    commenting = Server.taking_part.comment(rolls.post(ann), "Hello.")
    the_chair().send(commenting)
    expect bo.send(commenting) fails e and e.message == "Only a current maintainer can comment."
    expect not bo.send(Server.discussion.thread(2)).may_comment
    expect bo.send(Server.discussion.thread(1)).may_comment
  })
}
