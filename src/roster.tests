import test_tabs { css }
import server/scenarios { becomes_true, wait }
import ./account
import ./main { play }
import ./people
import ./scenes {
  admitted, admitted_invitee, id_of, joined, listed, set_password, signed_in, the_chair,
}

test "a newcomer sees the maintainers only once the chair admits them" with scenarios, test_tabs {
  play(() => {
    (ann, bo, chair) = (admitted("Ann", "Acme"), joined("Bo"), the_chair())
    admitting = Server.roster.admit(id_of(chair, "Bo"), :independent)
    expect bo.send(Server.roster.list()) fails e and e.message.contains("hasn't admitted you")
    expect bo.send(admitting) fails e and e.kind is :forbidden
    expect ann.send(admitting) fails e and e.kind is :forbidden

    chair.send(admitting)
    expect bo.send(Server.roster.list()).map(it => it.name).sorted() == ["Ann", "Bo"]
    expect chair.send(admitting) fails e and e.message == "They've already been admitted."
    expect chair.send(Server.roster.admit("nobody", :independent)) fails e and e.kind is :not_found
  })
}

test "a maintainer is away after 90 days, however often they look in, until they come back"
    with scenarios {
  play(() => {
    _ = admitted("Ann", "Acme")
    wait(24h * 90 - 1m)
    ann = signed_in("Ann")
    _ = ann.send(Server.roster.list())
    ann.send(Server.account.choose_mail(false))
    expect listed("Ann").standing is :active
    wait(1m)
    expect listed("Ann").standing is :away
    signed_in("Ann").send(Server.roster.come_back())
    expect listed("Ann").standing is :active
  })
}

test "only the chair can undo a retirement, which disabling an account also causes" with scenarios {
  play(() => {
    (_, chair) = (admitted("Ann", "Acme"), the_chair())
    id = listed("Ann").id
    expect chair.send(Server.roster.reinstate(id)) fails e and e.message == "They aren't retired."
    chair.send(Server.people.set_disabled(id, true))
    expect chair.send(Server.roster.reinstate(id)) fails e
      and e.message == "Enable their account first."
    chair.send(Server.people.set_disabled(id, false))
    expect signed_in("Ann").send(Server.roster.come_back()) fails e and e.kind is :forbidden
    expect listed("Ann").standing is :retired
    wait(24h * 100)
    the_chair().send(Server.roster.reinstate(id))
    expect listed("Ann").standing is :active
  })
}

test "someone who can't sign in isn't admitted, since they'd only fill seats" with scenarios {
  play(() => {
    (_, chair) = (joined("Bo"), the_chair())
    id = id_of(chair, "Bo")
    chair.send(Server.people.set_disabled(id, true))
    expect chair.send(Server.roster.admit(id, :independent)) fails e
      and e.message == "Enable their account first."
  })
}

test "an employer keeps the spelling that colleagues have, and a stale edit is refused"
    with scenarios {
  play(() => {
    (_, _, chair) = (admitted("Ann", " Red Oak "), admitted("Bo", "redoak"), the_chair())
    bo = listed("Bo")
    expect bo.employer == :company("Red Oak")

    _ = chair.send(Server.roster.record_employer(bo.id, Edit.of(bo.employer, :independent)))
    stale = Server.roster.record_employer(bo.id, Edit.of(bo.employer, :company("Birch")))
    expect chair.send(stale) fails _
    expect listed("Bo").employer is :independent
  })
}

test "an employer's name has to have something in it that can be seen" with scenarios {
  play(() => {
    (_, _, chair) = (admitted("Ann", "Acme"), joined("Bo"), the_chair())
    (ann, unseen) = (listed("Ann"), Employer.company("\u{200b}"))
    expect chair.send(Server.roster.admit(id_of(chair, "Bo"), unseen)) fails e
      and e.message == "Enter the employer's name."
    expect chair.send(Server.roster.record_employer(ann.id, Edit.of(ann.employer, unseen))) fails e
      and e.message == "Enter the employer's name."
  })
}

test "neither being reinstated nor accepting does the other's work" with scenarios {
  play(() => {
    (code, chair) = (admitted_invitee("di"), the_chair())
    id = listed("di").id
    chair.send(Server.roster.retire(id))
    chair.send(Server.roster.reinstate(id))
    expect listed("di").standing is :invited
    chair.send(Server.roster.retire(id))
    set_password(code)
    expect listed("di").standing is :retired
  })
}

// ## Through the page

test "an admitted invitee is listed as invited until they accept" with scenarios, test_tabs {
  play(() => {
    (ann, code) = (admitted("Ann"), admitted_invitee("di"))
    wait(48h)
    tab = ann.open_tab("/maintainers")
    expect tab.texts(css("td .status")) == ["Active until May 30, 2027", "Invited"]
    expect tab.has_text(css("main"), "1 active and 0 away.")
    set_password(code)
    tab.reload()
    expect tab.texts(css("td .status")) == ["Active until May 30, 2027", "Active until Jun 1, 2027"]
  })
}

test "the chair admits a newcomer, whose page then opens by itself" with scenarios, test_tabs {
  play(() => {
    _ = admitted("Ann", "Acme")
    (bo, chair) = (joined("Bo").open_tab("/maintainers"), the_chair().open_tab("/"))
    expect chair.is_visible("1 person is waiting to be admitted.")
    chair.click("See who")
    expect bo.is_visible("You're nearly in")
    chair.click("Admit Bo")
    chair.click("An employer")
    chair.click("Admit")
    expect chair.count(css(".field-error")) == 1
    chair.type("Employer's name", "ac")
    chair.click(css("[role=option]", text: "Acme"))
    chair.click("Admit")
    expect chair.texts(css("td .employer")) == ["Acme", "Acme"]
    expect chair.count(css("dialog")) == 0 and not chair.is_visible("Admit Bo")
    expect becomes_true(15s, () => not bo.is_visible("You're nearly in"))
  })
}

test "the table shows each employer and standing, which only the chair can change"
    with scenarios, test_tabs {
  play(() => {
    _ = admitted("Ann", "Acme")
    wait(24h * 100)
    (bo, _) = (admitted("Bo", "Birch"), admitted("Cy", "Acme"))
    tab = the_chair().open_tab("/maintainers")
    tab.click("Change Bo")
    tab.click("Change employer…")
    tab.click("They're independent")
    tab.click("Save")
    tab.click("Change Cy")
    tab.click("Retire…")
    tab.click("Retire")

    expect tab.texts(css("td .name")) == ["Bo", "Ann", "Cy"]
    expect tab.texts(css("td .employer")) == ["Independent", "Acme", "Acme"]
    expect tab.texts(css("td .status")) == ["Active until Sep 7, 2027", "Away", "Retired"]
    expect tab.has_text(css("main"), "1 active and 1 away.")
    expect not bo.open_tab("/maintainers").is_visible("Change Bo")

    tab.click("Change Cy")
    tab.click("Reinstate")
    expect tab.has_text(css("main"), "2 active and 1 away.")
  })
}
