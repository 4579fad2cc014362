// Whose name is whose: no maintainer or chair takes another's, and a record says who was who.
import test_tabs { css }
import server/scenarios { kill, start, wait }
import ./discussion
import ./main { play }
import ./people
import ./roles { Role }
import ./roster
import ./scenes {
  admitted_invitee, endorse, five_with_a_proposal, id_of, invited, joined, listed, log_read_by,
  rename_to, signed_in, the_chair, three_with_a_proposal,
}
import ./taking_part

const taken = "Another maintainer or chair has that name, or one that looks like it."

test "Bo can't speak as Cy or the chair, but can respell his own name" with scenarios, test_tabs {
  play(() => {
    (ann, bo, _) = three_with_a_proposal()
    tab = bo.open_tab("/account")
    for name in ["Cy", "c y.", "Chair", "\u{421}y\u{200b}", "BO"] {
      tab.type("Your name", name)
      tab.click("Change name")
      expect tab.has_text(css("main"), taken) == (name != "BO")
    }

    expect log_read_by(ann)[..2] == ["Bo renamed “Bo” to “BO”", "Chair admitted Cy (Birch)"]
  })
}

test "a newcomer can choose any name, but isn't admitted with one that's taken"
    with scenarios, test_tabs {
  play(() => {
    (_, newcomer) = (three_with_a_proposal(), joined("young", called: "Cy"))
    for name in ["Ann", "Cy"] { rename_to(newcomer, name) }
    tab = the_chair().open_tab("/maintainers")
    tab.click("Admit Cy")
    tab.click("They're independent")
    tab.click("Admit")
    expect tab.has_text(css("dialog"), taken)
    rename_to(newcomer, "Cy Young")
    tab.click("Admit")
    expect listed("Cy Young").standing is :active
  })
}

test "a retiree's name stays theirs, and a newcomer's is anyone's" with scenarios {
  play(() => {
    ((_, bo, cy), _, chair) = (three_with_a_proposal(), joined("Di"), the_chair())
    chair.send(Server.roster.retire(listed("Cy").id))
    expect rename_to(each(bo, chair), "Cy") fails e and e.message == taken
    expect rename_to(cy, "Bo") fails e and e.message == taken
    rename_to(bo, "Di")
  })
}

test "no invitation or appointment lets someone in under a name that's taken" with scenarios {
  play(() => {
    (_, _, chair) = (three_with_a_proposal(), admitted_invitee("di"), the_chair())
    for (email, role) in [("di@example.com", Role.member), ("ed@example.com", Role.chair)] {
      expect chair.send(Server.people.invite("Cy", email, role)) fails e and e.message == taken
    }

    chair.send(Server.people.invite("Cy", "ed@example.com", :member))
    expect chair.send(Server.people.set_role(id_of(chair, "ed"), :chair)) fails e
      and e.message == taken
    chair.send(Server.people.invite("Ed", "ed@example.com", :chair))
  })
}

test "a name that's already shared stays" with scenarios {
  play(() => {
    kill()
    start(["ADMIN_EMAIL=spare@example.com"])
    rename_to(signed_in("spare"), "Chair")
    expect the_chair().send(Server.people.list()).map(it => it.name) == ["Chair", "Chair"]
  })
}

test "a discussion marks a former chair who was never a maintainer, whatever name they take"
    with scenarios, test_tabs {
  play(() => {
    ((ann, _, _), chair) = (three_with_a_proposal(), the_chair())
    ((_, mal_id), ann_id) = (invited("mal", :chair), id_of(chair, "Ann"))
    chair.send(Server.people.set_role(ann_id, :chair))
    for name in ["mal", "chair", "Ann"] {
      signed_in(name).send(Server.taking_part.comment(1, "Me too."))
    }

    expect ann.send(Server.discussion.thread(1)).entries.all(it => not it.is_former_chair)
    for id in [mal_id, ann_id] { chair.send(Server.people.set_role(id, :member)) }
    rename_to(signed_in("mal"), "Cy")
    expect signed_in("Bo").open_tab("/proposals/1").texts(css(".deed"))[1..]
      == ["Cy former chair commented", "Chair commented", "Ann commented"]
  })
}

test "a decided proposal shows its author's new name, and the log keeps the old one"
    with scenarios, test_tabs {
  play(() => {
    _ = five_with_a_proposal()
    endorse(["Ann", "Bo", "Cy"])
    wait(24h * 11)
    ann = signed_in("Ann")
    rename_to(ann, "Anna")
    tab = ann.open_tab("/decisions")
    expect tab.texts(css("td")) == ["Use tabs #1", "Passed", "Mar 11, 2027", "Anna", "3 of 5", "2"]
    tab.visit("/proposals/1")
    expect tab.texts(css(".roll .name")) == ["Anna", "Bo", "Cy", "Di", "Ed"]
    expect tab.texts(css(".deed"))[0] == "Anna posted this proposal"
    expect log_read_by(ann).last() == "Chair admitted Ann (Acme)"
  })
}
