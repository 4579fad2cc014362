// Reads back what the first screen shows.
import test_tabs { BrowserTab, css }
import server/scenarios { becomes_true, wait }
import ./main { play }
import ./scenes { admitted, all_endorse, post, signed_in, the_chair, three_with_a_proposal }
import ./taking_part

fn on_card(tab: BrowserTab, number: Int, selector: Str) -> List<Text> {
  tab.texts(css("#proposal-{number} {selector}"))
}

test "each open proposal shows its stage, its count and what it still needs"
    with scenarios, test_tabs {
  play(() => {
    (ann, bo, cy) = (admitted("Ann", "Acme"), admitted("Bo", "Acme"), admitted("Cy", "Acme"))
    di = admitted("Di")
    for title in ["Acme's own", "Closing", "Contested", "Fresh"] { _ = post(ann, title) }
    all_endorse([ann, bo, cy], 1)
    wait(24h * 6)
    all_endorse([ann, bo, di], 2)
    all_endorse([di], 3)
    for text in ["One.", "Two.", "Three."] { bo.send(Server.taking_part.raise_concern(3, text)) }
    bo.send(Server.taking_part.clear_concern(3, 1, none))
    wait(24h * 7 - 1h)

    tab = di.open_tab("/")
    expect tab.texts(css("article h2")) == ["Closing", "Fresh", "Contested", "Acme's own"]
    expect tab.texts(css(".stage"))
      == ["Final comment", "Gathering support", "Blocked", "Needs a second employer"]
    expect tab.texts(css(".tally strong")) == ["3 of 4", "0 of 4", "1 of 4", "3 of 4"]
    expect on_card(tab, 1, "li") == ["a second employer", "a fresh comment period"]
    expect on_card(tab, 2, "li") == ["its comment period, which ends on Mar 17, 2027, 9:00 AM"]
    expect on_card(tab, 3, "li")
      == ["2 concerns to clear", "2 endorsements", "a second employer", "10 days of final comment"]
    expect on_card(tab, 4, "li") == ["3 endorsements", "two employers", "10 days of final comment"]
    expect on_card(tab, 1, ".my-vote") == ["You haven't endorsed"]
    expect on_card(tab, 2, ".my-vote") == ["You endorse this"]

    // Two of Acme's seats and Di's are filled, and the line comes after the third.
    expect tab.count(css("#proposal-2 .seat")) == 4
    expect tab.count(css("#proposal-2 .filled.color-1")) == 2
    expect tab.attribute(css("#proposal-2 .filled.makes-majority"), "data-tip")
      == "Di · Independent"

    tab.click("For you 2")
    expect tab.texts(css("article h2")) == ["Fresh", "Acme's own"]
    tab.click("Final comment 1")
    expect tab.texts(css("article h2")) == ["Closing"]
    tab.click("Blocked 1")
    expect tab.texts(css("article h2")) == ["Contested"]
  })
}

test "a proposal isn't waiting on someone whose endorsement would add nothing" with scenarios {
  play(() => {
    staff = ["Ann", "Bo", "Cy", "Di"].map(name => admitted(name, "Acme"))
    ed = admitted("Ed")
    all_endorse(staff[..3], post(ed))
    expect not staff[3].send(Server.proposals.open())[0].would_gain_from_me
    expect ed.send(Server.proposals.open())[0].would_gain_from_me
    ed.send(Server.taking_part.withdraw(1, "Never mind."))
    expect not ed.send(Server.proposals.one(1)).summary.would_gain_from_me
  })
}

test "a proposal leaves an open page as it passes" with scenarios, test_tabs {
  play(() => {
    (ann, _, cy) = three_with_a_proposal()
    all_endorse([ann, cy])
    wait(240h - 10s)
    tab = the_chair().open_tab("/")
    expect on_card(tab, 1, ".my-vote") == ["You aren't on this roll"]
    expect becomes_true(30s, () => tab.is_visible("No proposals are open."))
  })
}

test "someone who was away comes back, and counts toward the next roll" with scenarios, test_tabs {
  play(() => {
    _ = admitted("Ann", "Acme")
    wait(24h * 100)
    _ = (admitted("Bo"), admitted("Cy", "Birch"), admitted("Di", "Birch"))
    tab = signed_in("Ann").open_tab("/")
    expect tab.is_visible("A proposal that opened now would need 2 of these 3.")
    tab.click("I'm back")
    expect tab.is_visible("A proposal that opened now would need 3 of these 4.")
    expect tab.texts(css(".roll .employer")) == ["Birch", "Acme", "Independent"]
    expect tab.texts(css(".roll small")) == ["2 seats", "1 seat", "1 seat"]
    expect tab.texts(css(".roll dd")) == ["Cy", "Di", "Ann", "Bo"]
      and not tab.is_visible("I'm back")
  })
}

test "a proposal's headings, bold and web links are formatted" with scenarios, test_tabs {
  play(() => {
    body = """
      ## Why
      It's **slow**, as [the benchmark](https://example.org/bench) shows. [x](javascript:alert(1))
      """
    ann = admitted("Ann")
    _ = ann.send(Server.taking_part.post(Wording { title: "Use tabs", body }))
    tab = ann.open_tab("/proposals/1")
    expect tab.texts(css(".wording h3")) == ["Why"]
      and tab.texts(css(".wording strong")) == ["slow"]
    expect tab.texts(css(".wording a")) == ["the benchmark"]
    expect tab.attribute(css(".wording a"), "href") == "https://example.org/bench"
    expect tab.texts(css(".wording p"))
      == ["It's slow, as the benchmark shows. [x](javascript:alert(1))"]
  })
}
