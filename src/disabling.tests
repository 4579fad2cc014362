// Nobody is shut out unseen.
import test_tabs { css }
import server/scenarios { checkpoint, set_peer, wait }
import ./account
import ./main { play }
import ./proposals
import ./roster
import ./scenes {
  endorse, five_with_a_proposal, invited, listed, log_read_by, mails, outcome, set_disabled,
  signed_in, the_chair,
}

test "a retiree who is disabled while a proposal passes is told, and so is the log"
    with scenarios, test_tabs {
  play(() => {
    _ = five_with_a_proposal()
    the_chair().send(Server.roster.retire(listed("Di").id))
    wait(1m)
    since = checkpoint()
    for _ in 0..2 { set_disabled("Di", true) }
    endorse(["Ann", "Bo", "Cy"])
    wait(24h * 11)
    expect outcome() is :passed(_)
    set_disabled("Di", false)

    tab = signed_in("Di").open_tab("/log")
    expect tab.texts(css(".change"))[..3]
      == ["Chair enabled Di's account", "Chair disabled Di's account", "Chair retired Di"]
    expect tab.texts(css(".log small"))[..2] == ["Mar 12, 2027, 9:01 AM", "Mar 1, 2027, 9:01 AM"]
    expect mails(since, "", ["Di"]) == [1] and mails(since, "you can't sign in", ["Di"]) == [1]
    expect mails(since, "Chair disabled your account on Mon, 01 Mar 2027 09:01", ["Di"]) == [1]
    expect listed("Di").standing is :retired
  })
}

test "a current maintainer is also retired, and gets one mail, even if enabled before it's sent"
    with scenarios, test_tabs {
  play(() => {
    (_, wants_mail) = (five_with_a_proposal(), each(true, false))
    signed_in("Ed").send(Server.account.choose_mail(wants_mail))
    wait(1m)
    set_peer("smtp", :down, optional: not wants_mail)
    set_disabled("Ed", true)
    expect log_read_by(signed_in("Di"))[..3]
      == ["Chair disabled Ed's account", "Chair retired Ed", "Chair admitted Ed (Independent)"]

    set_disabled("Ed", false)
    since = checkpoint()
    set_peer("smtp", :ok, optional: not wants_mail)
    wait(1h)
    expected = if wants_mail { 1 } else { 0 }
    expect mails(since, "") == [0, 0, 0, 0, expected]
    expect mails(since, "you can't sign in", ["Ed"]) == [expected]
  })
}

test "a disabling leaves seats and a running period alone" with scenarios {
  play(() => {
    _ = five_with_a_proposal()
    endorse(["Ann", "Bo", "Cy"])
    before = the_chair().send(Server.proposals.one(1))
    for is_disabled in [true, false] {
      set_disabled("Cy", is_disabled)
      expect the_chair().send(Server.proposals.one(1)) == before
    }
  })
}

test "someone who isn't a maintainer is neither logged nor mailed about" with scenarios, test_tabs {
  play(() => {
    _ = invited("new", each(:member, :chair))
    since = checkpoint()
    for is_disabled in [true, false] { set_disabled("new", is_disabled) }
    expect log_read_by(the_chair()).is_empty() and mails(since, "", ["new"]) == [0]
  })
}
