import test_tabs { BrowserTab, css }
import server/scenarios { becomes_true, wait }
import ./main { play }
import ./proposals
import ./roster
import ./scenes {
  all_endorse, listed, post, revise, set_allowance, the_chair, three_with_a_proposal,
}
import ./taking_part

test "a comment keeps its author active, and doesn't hold up the period" with scenarios {
  play(() => {
    (ann, bo, cy) = three_with_a_proposal()
    all_endorse([ann, cy])
    wait(24h * 9)
    bo.send(Server.taking_part.comment(1, "Fine by me."))
    wait(24h * 85)
    expect listed("Bo").standing is :active and listed("Cy").standing is :away

    told = the_chair().send(Server.discussion.thread(1)).entries
    expect told.map(entry => entry.who) == ["Ann", "Ann", "Cy", "", "Bo", ""]
    expect told[3].deed == :reached(:period_started(told[3].at + 240h))
    expect told[5].deed == :reached(:passed) and told[5].at == told[3].at + 240h
  })
}

test "the chair can comment, but a retiree can't on a proposal that opened without them"
    with scenarios {
  play(() => {
    (ann, bo, _) = three_with_a_proposal()
    the_chair().send(Server.roster.retire(listed("Bo").id))
    commenting = Server.taking_part.comment(post(ann), "Hello.")
    the_chair().send(commenting)
    expect bo.send(commenting) fails e and e.message == "Only a current maintainer can comment."
    expect not bo.send(Server.discussion.thread(2)).may_comment
    expect bo.send(Server.discussion.thread(1)).may_comment
  })
}

test "a proposal and a concern are shown with the dates that the history has" with scenarios {
  play(() => {
    (_, bo, _) = three_with_a_proposal()
    wait(48h)
    bo.send(Server.taking_part.raise_concern(1, "No."))
    wait(48h)
    shown = bo.send(Server.discussion.thread(1))
    opened_at = bo.send(Server.proposals.one(1)).summary.opened_at
    expect shown.entries.map(entry => entry.at) == [opened_at, shown.concerns[0].raised_at]
  })
}

test "a history's pages have each entry once, with the right versions" with scenarios {
  play(() => {
    ((ann, _, _), size) = (three_with_a_proposal(), each(1, 50, 51, 101))
    set_allowance(200)
    for version in 2..=size { revise(ann, "Version {version}.") }
    _ = post(ann)
    revise(ann, "Another proposal's.", number: 2)

    pages = List.filled_by(size.ceil_div(50), back => ann.send(Server.discussion.thread(1, back)))
    expect pages.reversed().flat_map(page => page.entries.map(entry => entry.deed))
      == List.filled_by(size, at => if at == 0 { Deed.posted } else { Deed.revised(at + 1) })
    expect ann.send(Server.discussion.thread(1, -1)) == pages[0]
    expect ann.send(Server.discussion.thread(1, 1 << 50)) == pages[pages.size - 1]
    for version in [-1, 1, size + 1] {
      expect ann.send(Server.discussion.revision(1, version)) fails e and e.kind is :not_found
    }
  })
}

// ## Through the page

fn raise(tab: BrowserTab, text: Str) {
  tab.type("Your reply", text)
  tab.click("Raise as a blocking concern")
}

test "a concern stops the clock for everyone, until its author withdraws it"
    with scenarios, test_tabs {
  play(() => {
    (ann, bo, cy) = three_with_a_proposal()
    all_endorse([ann, cy])
    wait(24h * 4)
    (author, critic) = (ann.open_tab("/proposals/1"), bo.open_tab("/proposals/1"))
    raise(critic, "It breaks the build.")
    expect becomes_true(10s, () => author.is_visible("1 concern has to be cleared."))
    expect author.texts(css(".concern .prose")) == ["It breaks the build."]
    expect author.count(css(".concern button")) == 0

    critic.type("Your reply", "Or does it?")
    critic.click("Comment")
    critic.click("Withdraw my concern…")
    critic.click("Withdraw concern")
    expect critic.count(css(".concern")) == 0 and critic.value("Your reply") == ""
    expect critic.texts(css(".said")) == ["It breaks the build.", "Or does it?"]
    expect critic.texts(css(".deed")) == [
      "Ann posted this proposal",
      "Ann endorsed it",
      "Cy endorsed it",
      "The final comment period began, to end on Mar 11, 2027",
      "Bo raised a concern",
      "The final comment period was reset",
      "Bo commented",
      "Bo withdrew their concern",
      "The final comment period began, to end on Mar 15, 2027",
    ]
  })
}

test "the chair clears a concern, and the record says whose and why" with scenarios, test_tabs {
  play(() => {
    (ann, bo, _) = three_with_a_proposal()
    ann.send(Server.taking_part.raise_concern(1, "An earlier one."))
    ann.send(Server.taking_part.clear_concern(1, 0, none))
    raise(bo.open_tab("/proposals/1"), "No.")
    tab = the_chair().open_tab("/proposals/1")
    expect not tab.is_visible("Raise as a blocking concern")
    tab.click("Clear as chair…")
    tab.type("Your reason, for the record", "Bo can't be reached.")
    tab.click("Clear concern")
    expect tab.is_visible("Chair cleared Bo's concern, as chair")
    expect tab.is_visible("Bo can't be reached.") and tab.is_visible("Nobody is blocking it.")
  })
}

test "a link can be followed, but markup is only shown as text" with scenarios, test_tabs {
  play(() => {
    (ann, _, _) = three_with_a_proposal()
    ann.send(Server.taking_part.comment(1, "<b>See</b> https://forge.example/pull/7, and `make`."))
    tab = ann.open_tab("/proposals/1")
    expect tab.attribute(css(".said a"), "href") == "https://forge.example/pull/7"
    expect tab.texts(css(".said code")) == ["make"] and tab.has_text(css(".said"), "<b>See</b>")
  })
}

test "a long discussion is read a page at a time, and a reply turns to the newest"
    with scenarios, test_tabs {
  play(() => {
    (ann, bo, _) = three_with_a_proposal()
    set_allowance(200)
    for _ in 0..100 { ann.send(Server.taking_part.comment(1, "Me too.")) }
    tab = bo.open_tab("/proposals/1")
    expect tab.count(css(".deed")) == 50 and not tab.is_visible("Later entries")
    tab.type("Your reply", "No.")
    for _ in 0..2 { tab.click("Earlier entries") }
    expect tab.texts(css(".deed")) == ["Ann posted this proposal"]
    expect not tab.is_visible("Earlier entries")
    tab.click("Later entries")
    tab.click("Raise as a blocking concern")
    expect tab.is_visible("Bo raised a concern") and not tab.is_visible("Later entries")
  })
}

test "a comment of hundreds of code blocks is shown as plain text" with scenarios, test_tabs {
  play(() => {
    (ann, bo, _) = three_with_a_proposal()
    ann.send(Server.taking_part.comment(1, "```\n```\n".repeat(600) + "The end."))
    tab = bo.open_tab("/proposals/1")
    expect tab.count(css(".said .prose *")) == 1 and tab.has_text(css(".said"), "The end.")
  })
}

test "the time of an entry, and of someone's last activity, can be read with no mouse"
    with scenarios, test_tabs {
  play(() => {
    (ann, _, _) = three_with_a_proposal()
    wait(24h * 20)
    expect ann.open_tab("/proposals/1").has_text(css(".timeline"), "Mar 1, 2027, 9:00")
    expect ann.open_tab("/maintainers").has_text(css("table"), "Mar 1, 2027, 9:00")
  })
}
