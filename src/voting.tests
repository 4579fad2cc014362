// Posting a proposal and voting on it, through the page.
import calls
import test_tabs { css, open_tab }
import server/scenarios { becomes_true, wait }
import ./main { play }
import ./proposals
import ./scenes {
  admitted, all_endorse, join_by_form, outcome, post, record_at, sign_in_by_form,
  three_with_a_proposal,
}

test "README.md's example reaches the final comment period" with scenarios, test_tabs {
  set_time_limit(2m)
  play(() => {
    (chair, ann) = (open_tab("/"), open_tab("/", browser: "private"))
    sign_in_by_form(chair, "chair", "a-password")
    join_by_form(ann, "Ann")

    chair.click("Maintainers")
    for step in ["Admit Ann", "An employer"] { chair.click(step) }
    chair.type("Employer's name", "Acme")
    for step in ["Admit", "Admit Chair", "They're independent", "Admit"] { chair.click(step) }

    expect becomes_true(15s, () => ann.is_visible("New proposal"))
    ann.click("New proposal")
    ann.type("Title", "Use tabs")
    ann.type("What do you propose, and why?", "They're smaller.")
    for step in ["Post proposal", "Endorse"] { ann.click(step) }

    for step in ["Proposals", "Use tabs", "Endorse"] { chair.click(step) }
    expect chair.texts(css(".stage")) == ["Final comment"]
    expect chair.has_text(css(".is-under_way"), "on Mar 11, 2027")
  })
}

test "a proposal is posted, endorsed and passed, and shows its needs all the way"
    with scenarios, test_tabs {
  play(() => {
    (ann, _, cy) = (admitted("Ann", "Acme"), admitted("Bo", "Acme"), admitted("Cy", "Birch"))
    tab = ann.open_tab("/")
    tab.click("New proposal")
    expect tab.has_text(css("aside"), "You'll need 2 of these 3.")
    tab.type("Title", " ")
    tab.type("What do you propose, and why?", "They're smaller.")
    tab.click("Post proposal")
    expect tab.is_visible("Enter a title of up to 120 characters.")
    tab.type("Title", "Use tabs")
    tab.click("Post proposal")
    expect tab.address() == "/proposals/1" and tab.is_visible("They're smaller.")

    tab.click("Endorse")
    expect tab.texts(css(".is-met h3")) == ["No live concern"]
    expect tab.texts(css(".endorsing .name")) == ["Ann"]
    expect tab.texts(css(".requirements p")) == [
      "Endorsed by 1 of 3. It needs 1 more.",
      "All its support is from one employer.",
      "Nobody is blocking it.",
      "Starts once it has a majority and no concern.",
    ]
    tab.click("Take back my endorsement")
    expect tab.is_visible("Endorsed by 0 of 3. It needs 2 more.")

    all_endorse([cy])
    tab.click("Endorse")
    expect tab.texts(css(".is-under_way h3")) == ["10 days of final comment"]
    expect tab.has_text(css(".is-under_way"), "on Mar 11, 2027")
    expect tab.is_visible("Its support comes from 2 employers.")
    tab.close()

    wait(24h * 12)
    later = cy.open_tab("/proposals/1")
    expect later.is_visible("Passed on Mar 11, 2027") and later.count(css(".is-met")) == 4
    expect not later.is_visible("Take back my endorsement")
  })
}

test "one employer can't pass a proposal, which then needs a fresh period as well"
    with scenarios, test_tabs {
  play(() => {
    (ann, bo, cy) = three_with_a_proposal()
    all_endorse([ann, bo])
    wait(24h * 20)
    expect outcome() is :open

    tab = cy.open_tab("/proposals/1")
    expect tab.texts(css(".is-missing h3")) == ["Two employers", "10 days of final comment"]
    expect tab.has_text(css(".requirements"), "A second employer would start it afresh.")
    tab.click("Endorse")
    expect tab.has_text(css(".is-under_way"), "on Mar 31, 2027")
  })
}

test "another of the same employer's people doesn't start that fresh period" with scenarios {
  play(() => {
    (staff, ed) = (["Ann", "Bo", "Cy", "Di"].map(name => admitted(name, "Acme")), admitted("Ed"))
    all_endorse(staff[..3], post(ed))
    wait(24h * 11)
    all_endorse(staff[3..])
    expect ed.send(Server.proposals.one(1)).summary.progress.stage is :needs_employer
  })
}

test "a roll with one employer is pointed out before posting and after" with scenarios, test_tabs {
  play(() => {
    (ann, _) = (admitted("Ann", "Acme"), admitted("Bo", "acme"))
    expect ann.open_tab("/new").has_text(css("aside"), "a proposal that's posted now can't pass")
    number = post(ann)
    tab = admitted("Cy").open_tab("/proposals/{number}")
    expect tab.texts(css(".stage")) == ["Can't pass"]
    expect tab.texts(css(".is-blocking h3")) == ["Two employers"] and not tab.is_visible("Endorse")
    tab.visit("/proposals/2")
    expect tab.is_visible("There's no such proposal.")
  })
}

test "the page warns when a change of job leaves all the support with one employer"
    with scenarios, test_tabs {
  play(() => {
    (ann, bo, cy) = three_with_a_proposal()
    all_endorse([ann])
    expect not bo.send(Server.proposals.one(1)).supporters_are_now_colleagues
    all_endorse([cy])
    tab = bo.open_tab("/proposals/1")
    expect not tab.has_text(css("aside"), "now all work for one employer")
    record_at("Cy", "Acme")
    expect becomes_true(10s, () => tab.has_text(css("aside"), "now all work for one employer"))
  })
}

test "the page says who has moved, even if they haven't endorsed" with scenarios, test_tabs {
  play(() => {
    (ann, bo, cy) = three_with_a_proposal()
    earlier = bo.open_tab("/proposals/1")
    expect earlier.count(css("aside .alert")) == 0
    earlier.close()

    record_at("Cy", "Acme")
    all_endorse([ann, bo])
    wait(each(0s, 24h * 11))
    for reader in [bo, cy] {
      tab = reader.open_tab("/proposals/1")
      expect tab.has_text(css("aside"), "Cy now works for Acme.")
    }
  })
}
