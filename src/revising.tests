// Revising and withdrawing a proposal.
import calls { Seen }
import test_tabs { css }
import server/scenarios { wait }
import ./main { play }
import ./proposals
import ./scenes {
  all_endorse, five_with_a_proposal, object, outcome, revise, signed_in, the_chair,
  three_with_a_proposal,
}
import ./taking_part

test "a revision clears the endorsements but no concern, and shows what changed"
    with scenarios, test_tabs {
  play(() => {
    (ann, bo, cy) = three_with_a_proposal()
    revise(ann, "Use them in all files.")
    all_endorse([ann, cy])
    bo.send(Server.taking_part.raise_concern(1, "Not in old files."))
    tab = ann.open_tab("/proposals/1")
    tab.click("Revise")
    expect tab.has_text(css("form"), "This will clear its 2 endorsements")
    tab.type("What do you propose, and why?", "Use them in new files.")
    tab.click("Save revision")
    expect tab.texts(css(".wording")) == ["Use them in new files."]
    expect tab.is_visible("Endorsed by 0 of 3. It needs 2 more.")
      and tab.is_visible("Blocked by 1 concern")

    tab.click("What changed in version 3")
    expect tab.has_text(css("del"), "all") and tab.has_text(css("ins"), "new")
    expect tab.texts(css(".timeline [aria-expanded=true]")) == ["What changed in version 3"]
    tab.click("What changed in version 3")
    expect tab.count(css("del, ins, .timeline [aria-expanded=true]")) == 0
  })
}

test "nobody endorses words that they haven't seen, and saving the same words clears nothing"
    with scenarios {
  play(() => {
    (ann, bo, cy) = three_with_a_proposal()
    all_endorse([ann, cy])
    seen = Seen.of(bo.send(Server.proposals.one(1)).ballot)
    revise(ann, "Everywhere.")
    expect ann.send(Server.proposals.one(1)).summary.progress.support == 2

    revise(ann, "Everywhere, and Ann is in charge.")
    expect bo.send(Server.taking_part.endorse(seen)) fails e and e.code == "changed_elsewhere"
    wait(24h * 11)
    expect outcome() is :open
  })
}

test "only its author revises a proposal, and only they or the chair withdraw it"
    with scenarios, test_tabs {
  play(() => {
    (ann, bo, cy) = three_with_a_proposal()
    all_endorse([ann, cy])
    for other in [copy bo, the_chair()] {
      expect revise(other, "Nowhere.") fails e
        and e.message == "Only its author can revise a proposal."
      expect not other.open_tab("/proposals/1").is_visible("Revise")
    }

    expect bo.send(Server.taking_part.withdraw(1, "No.")) fails e and e.kind is :forbidden
    expect not bo.open_tab("/proposals/1").is_visible("Withdraw…")

    tab = each(ann, the_chair()).open_tab("/proposals/1")
    tab.click("Withdraw…")
    tab.type("Reason", "It's superseded.")
    tab.click("Withdraw proposal")
    expect tab.is_visible("Withdrawn on Mar 1, 2027") and tab.is_visible("It's superseded.")
    expect all_endorse([bo]) fails e and e.message == "This proposal has been withdrawn."
  })
}

test "a proposal that's withdrawn in its comment period doesn't pass" with scenarios {
  play(() => {
    (ann, _, cy) = three_with_a_proposal()
    all_endorse([ann, cy])
    ann.send(Server.taking_part.withdraw(1, "On second thoughts."))
    wait(24h * 11)
    expect outcome() is :withdrawn(_)
  })
}

test "a withdrawn proposal's page has its discussion, and nothing left to do"
    with scenarios, test_tabs {
  play(() => {
    _ = five_with_a_proposal()
    object("Di", "It's slow.")
    signed_in("Ann").send(Server.taking_part.withdraw(1, "Agreed."))
    tab = signed_in("Bo").open_tab("/proposals/1")
    expect tab.is_visible("Withdrawn on Mar 1, 2027") and not tab.is_visible("Reopen…")
    expect tab.count(css(".requirements, .concern, textarea")) == 0
    expect tab.texts(css(".said")) == ["It's slow.", "Agreed."]
  })
}
