// Correcting what one wrote in a discussion. Hours and days count from the posting of #1.
import calls
import test_tabs { BrowserTab, css }
import server/scenarios { TestClient, becomes_true, checkpoint, kill, start, stored_rows, wait }
import ./discussion { Entry }
import ./main { play }
import ./proposal { Remark }
import ./proposals
import ./roster
import ./scenes {
  admitted, comment, correct, endorse, five_with_a_proposal, joined, listed, mails, names_on,
  object, outcome, period_end, post, set_allowance, signed_in, the_chair, wait_until,
}
import ./taking_part

fn entries(number: Int = 1) -> List<Entry> {
  the_chair().send(Server.discussion.thread(number)).entries
}

// Returns the comment's position.
fn say(writer: TestClient, text: Remark, number: Int = 1) -> Int {
  writer.send(Server.taking_part.comment(number, text))
  entries(number).last()?.position else panic("it was saved")
}

fn may_correct(reader: TestClient, position: Int) -> Bool {
  reader.send(Server.discussion.thread(1)).entries[position].may_correct
}

test "only its writer corrects a comment, within a comment's limits" with scenarios {
  play(() => {
    _ = five_with_a_proposal()
    (bo, newcomer) = (signed_in("Bo"), joined("Mal"))
    position = say(bo, "A")
    wait(1h)
    for other in ["Ann", "Cy", "chair"].map(signed_in) {
      expect not may_correct(other, position)
      expect correct(other, position, "A", each("A", "B")) fails e
        and e.message == "Only its writer can correct an entry."
    }

    for (number, at, guess) in [(1, position, "A"), (1, position, "Z"), (1, 9, "A"), (9, 1, "A")] {
      expect correct(newcomer, at, Remark(guess), "B", number) fails e
        and e.message == "The chair hasn't admitted you as a maintainer yet."
    }

    for (words, status) in [("   ", 400), ("x".repeat(5_001), 400), ("x".repeat(5_000), 200)] {
      body = "\{\"number\":1,\"position\":1,\"change\":\{\"was\":\"A\",\"now\":\"{words}\"}}"
      expect bo.post("/_calls/taking_part/correct", body).status() == status
    }

    expect entries().map(it => it.deed) == [:posted, :commented("x".repeat(5_000)), :corrected]
  })
}

test "a correction uses one of the allowance, unless it changes nothing" with scenarios {
  play(() => {
    hour_0 = five_with_a_proposal()
    set_allowance(20)
    bo = signed_in("Bo")
    comment(bo, times: 19)
    correct(bo, 1, "Me too.", "Me too.")
    correct(bo, 1, "Me too.", "Not me.")
    expect correct(bo, 1, "Not me.", "Nor me.") fails e and e.message.contains("today's allowance")

    (was, active_at) = (entries(), listed("Bo").last_active_at)
    wait(1h)
    correct(bo, 1, "Not me.", "Not me.")
    expect entries() == was and listed("Bo").last_active_at == active_at

    wait_until(hour_0 + 16h)
    correct(bo, 1, "Not me.", "Nor me.")
    expect entries()[1].deed == :commented("Nor me.")
    expect entries().count(it => it.deed is :corrected) == 2
  })
}

test "a correction after the term leaves the endorsements and the period alone" with scenarios {
  play(() => {
    day_0 = five_with_a_proposal()
    wait_until(day_0 + 24h * 55)
    endorse(["Ann", "Cy", "Di"])
    wait_until(day_0 + 24h * 62)
    (ann, ends_at) = (signed_in("Ann"), period_end())
    position = say(ann, "A")
    wait(1h)
    was = stored_rows("proposals")
    correct(ann, position, "A", "B")
    expect stored_rows("proposals") == was
    expect outcome() is :open and ann.send(Server.proposals.one(1)).summary.progress.support == 3
    wait_until(day_0 + 24h * 65 + 1m)
    expect outcome() == :passed(ends_at)
  })
}

test "a correction counts as taking part" with scenarios {
  play(() => {
    day_0 = five_with_a_proposal()
    position = say(signed_in("Bo"), "A")
    wait_until(day_0 + 20h)
    correct(signed_in("Bo"), position, "A", "B")
    wait_until(day_0 + 24h * 90 + 10h)
    flo = admitted("Flo", "Cedar")
    roll = flo.send(Server.proposals.one(post(flo))).summary.roll
    expect names_on(roll) == ["Bo", "Flo"]
  })
}

test "a note on clearing a concern can be corrected, but the concern can't" with scenarios {
  play(() => {
    _ = five_with_a_proposal()
    (bo, chair) = (signed_in("Bo"), the_chair())
    for text in ["One.", "Two.", "Three."] { object("Bo", text) }
    bo.send(Server.taking_part.clear_concern(1, 0, "Fixed."))
    chair.send(Server.taking_part.clear_concern(1, 1, "Stale."))
    bo.send(Server.taking_part.clear_concern(1, 2, none))
    correct(bo, 4, "Fixed.", "Mended.")
    correct(chair, 5, "Stale.", "Settled.")
    expect entries()[4].deed == :cleared_concern(none, "One.", "Mended.")
    expect entries()[5].deed == :cleared_concern("Bo", "Two.", "Settled.")

    expect entries().filter(it => may_correct(bo, it.position)).map(it => it.position) == [4]
    expect correct(bo, 5, "Settled.", "No.") fails e and e.message.contains("Only its writer")
    for position in [0, 1, 6, 7] {
      expect correct(bo, position, "One.", "No.") fails e and e.message.contains("Only a comment")
    }

    expect correct(bo, each(-1, 9), "One.", "No.") fails e and e.message == "There's no such entry."
  })
}

test "nothing is corrected once its proposal is decided" with scenarios {
  play(() => {
    day_0 = five_with_a_proposal()
    ending = each("passed", "lapsed", "been withdrawn")
    wait_until(day_0 + 24h * 50)
    if ending == "passed" { endorse(["Ann", "Cy", "Di"]) }
    wait_until(day_0 + 24h * 60 - 1h)
    ann = signed_in("Ann")
    position = say(ann, "A")
    if ending == "been withdrawn" { ann.send(Server.taking_part.withdraw(1, "A")) }
    wait(2h)
    expect not ann.send(Server.discussion.thread(1)).entries.any(it => it.may_correct)
    expect correct(ann, position, "A", "B") fails e and e.message.ends_with("{ending}.")
  })
}

test "a retiree only makes corrections where they have a seat" with scenarios {
  play(() => {
    _ = five_with_a_proposal()
    (bo, flo) = (signed_in("Bo"), admitted("Flo"))
    (his, hers) = (say(bo, "A"), say(flo, "A"))
    for name in ["Bo", "Flo"] { the_chair().send(Server.roster.retire(listed(name).id)) }
    correct(bo, his, "A", "B")
    expect not may_correct(flo, hers)
    expect correct(flo, hers, "A", "B") fails e and e.message.contains("Only a current maintainer")
  })
}

test "a correction changes only its own entry, on its own proposal" with scenarios {
  play(() => {
    _ = five_with_a_proposal()
    bo = signed_in("Bo")
    other = post(bo)
    expect [say(bo, "A"), say(bo, "A"), say(bo, "A", other)] == [1, 2, 1]
    correct(bo, 1, "A", "B")
    expect entries().map(it => it.is_corrected) == [false, true, false, false]
    expect entries()[2].deed == :commented("A") and entries(other)[1].deed == :commented("A")
  })
}

test "the pages of earlier words have each version once, even after a decision" with scenarios {
  play(() => {
    (_, count) = (five_with_a_proposal(), each(0, 1, 50, 51))
    bo = signed_in("Bo")
    position = say(bo, "0")
    for done in 0..count { correct(bo, position, "{done}", "{done + 1}") }
    the_chair().send(Server.taking_part.withdraw(1, "Never mind."))
    the_chair().send(Server.roster.retire(listed("Di").id))
    wait(24h * 400)

    di = signed_in("Di")
    pages = [1, 2, -1, 1 << 50].map(it => di.send(Server.discussion.earlier_words(1, position, it)))
    last = if count > 50 { 2 } else { 1 }
    expect pages.map(it => it.page) == [1, last, 1, last] and pages[0].page_count == last
    expect pages[..last].flat_map(it => it.versions.map(version => Text(version.words)))
      == List.filled_by(count, done => "{done}")
    expect joined("Mal").send(Server.discussion.earlier_words(1, position)) fails e
      and e.kind is :forbidden
  })
}

// ## Through the page

test "a corrected comment keeps its place and its date, and its first words can be opened"
    with scenarios, test_tabs {
  play(() => {
    hour_0 = five_with_a_proposal()
    position = say(signed_in("Bo"), "This will break old builds.")
    wait_until(hour_0 + 1h)
    _ = say(signed_in("Cy"), "Agreed.")
    wait_until(hour_0 + 2h)
    since = checkpoint()
    new: Remark = "This will **not** break old builds."
    correct(signed_in("Bo"), position, "This will break old builds.", new)
    if each(false, true) {
      kill()
      start([])
    }

    tab = signed_in("Di").open_tab("/proposals/1")
    expect tab.texts(css(".deed"))
      == ["Ann posted this proposal", "Bo commented", "Cy commented", "Bo made a correction"]
    times = tab.texts(css(".line .muted"))
    expect times[1].contains(" 9:00") and times[3].contains(" 11:00")
    expect tab.texts(css(".said")) == ["This will not break old builds.", "Agreed."]
    expect tab.texts(css(".said strong")) == ["not"]
    expect tab.texts(css(".timeline .badge")) == ["corrected"]
    expect tab.has_text(css(".timeline > li:nth-child(2)"), "corrected")

    tab.click("Earlier words")
    expect tab.texts(css(".earlier .prose")) == ["This will break old builds."]
    expect tab.texts(css(".earlier small")) == ["Written {times[1]}"]
    expect mails(since, "") == [0, 0, 0, 0, 0] and since.outgoing_calls("MAIL").is_empty()
  })
}

test "many earlier words are read a page at a time" with scenarios, test_tabs {
  play(() => {
    _ = five_with_a_proposal()
    bo = signed_in("Bo")
    position = say(bo, "0")
    for done in 0..52 { correct(bo, position, "{done}", "{done + 1}") }
    tab = signed_in("Di").open_tab("/proposals/1")
    tab.click("Earlier entries")
    tab.click("Earlier words")
    expect tab.texts(css(".said")) == ["52"] and tab.count(css(".earlier .prose")) == 50
    tab.click("Next page")
    expect tab.texts(css(".earlier .prose")) == ["50", "51"]
  })
}

fn correct_by_form(tab: BrowserTab, words: Str) {
  tab.click("Correct")
  tab.type("Your words", "")
  tab.paste("Your words", words)
  tab.click("Save correction")
}

test "corrections don't extend the 24 hours, and a late one keeps what was typed"
    with scenarios, test_tabs {
  play(() => {
    _ = five_with_a_proposal()
    bo = signed_in("Bo")
    position = say(bo, "A")
    hour_0 = entries()[position].at
    wait_until(hour_0 + 23h)
    tab = bo.open_tab("/proposals/1")
    correct_by_form(tab, "B")
    expect tab.texts(css(".said")) == ["B"] and not tab.is_visible("Save correction")
    wait_until(hour_0 + 24h - 1m)
    correct_by_form(tab, "A")
    tab.click("Earlier words")
    expect tab.texts(css(".said")) == ["A"] and tab.texts(css(".earlier .prose")) == ["A", "B"]
    times = tab.texts(css(".earlier small"))
    expect times[0].contains("Mar 1, 2027, 9:00") and times[1].contains("Mar 2, 2027, 8:00")

    tab.click("Correct")
    expect tab.value("Your words") == "A"
    tab.type("Your words", "C")
    wait_until(hour_0 + 24h)
    if each(false, true) {
      comment(signed_in("Cy"))
      expect becomes_true(10s, () => tab.count(css(".said")) == 2)
    }

    tab.click("Save correction")
    expect tab.has_text(css("dialog"), "It's too late") and tab.value("Your words") == "C"
    tab.reload()
    expect not tab.is_visible("Correct") and tab.texts(css(".said"))[0] == "A"
  })
}

test "only its writer has the button, and words that don't fit are refused in the form"
    with scenarios, test_tabs {
  play(() => {
    _ = five_with_a_proposal()
    _ = say(signed_in("Bo"), "A")
    wait(1h)
    for name in ["Ann", "Cy", "chair"] {
      other = signed_in(name).open_tab("/proposals/1")
      expect other.is_visible("Bo commented") and not other.is_visible("Correct")
    }

    (tab, unfit) = (signed_in("Bo").open_tab("/proposals/1"), each("   ", "x".repeat(5_001)))
    correct_by_form(tab, unfit)
    expect tab.has_text(css("dialog"), "up to 5,000 characters")
      and tab.value("Your words") == unfit
    tab.click("Cancel")
    tab.click("Correct")
    expect tab.value("Your words") == "A"
    tab.click("Save correction")
    expect tab.texts(css(".deed")) == ["Ann posted this proposal", "Bo commented"]
    correct_by_form(tab, "x".repeat(5_000))
    expect tab.texts(css(".said")) == ["x".repeat(5_000)]
  })
}

// With 49 after it, the entry is the oldest on its page, and the correction's line pushes it off.
test "a writer sees their new words, whichever page the entry is on" with scenarios, test_tabs {
  play(() => {
    (_, later) = (five_with_a_proposal(), each(49, 60))
    _ = say(signed_in("Bo"), "A")
    comment(signed_in("Cy"), times: later)
    wait(1h)
    tab = signed_in("Bo").open_tab("/proposals/1")
    if later == 60 { tab.click("Earlier entries") }
    correct_by_form(tab, "B")
    expect tab.texts(css(".said"))[0] == "B" and tab.is_visible("corrected")
    tab.click("Later entries")
    expect tab.texts(css(".deed")).last() == "Bo made a correction"
  })
}

test "the form stays open if others push its entry off the page" with scenarios, test_tabs {
  play(() => {
    _ = five_with_a_proposal()
    _ = say(signed_in("Bo"), "A")
    comment(signed_in("Cy"), times: 49)
    tab = signed_in("Bo").open_tab("/proposals/1")
    tab.click("Correct")
    tab.type("Your words", "B")
    comment(signed_in("Cy"))
    expect becomes_true(10s, () => not tab.texts(css(".said")).has("A"))
    tab.click("Save correction")
    expect tab.texts(css(".said"))[0] == "B"
  })
}

test "a correction is saved once, whatever the network does" with scenarios, test_tabs {
  play(() => {
    _ = five_with_a_proposal()
    _ = say(signed_in("Bo"), "A")
    tab = signed_in("Bo").open_tab("/proposals/1")
    tab.click("Correct")
    tab.type("Your words", "B")
    tab.set_network(each(:lost_request(1), :lost_reply(1), :repeat(5s)))
    tab.click("Save correction")
    wait(45s)
    expect entries().map(it => it.deed) == [:posted, :commented("B"), :corrected]
    expect tab.texts(css(".said")) == ["B"] and not tab.is_visible("Save correction")
  })
}

test "a correction that can't be sent stays in its form until it can" with scenarios, test_tabs {
  play(() => {
    _ = five_with_a_proposal()
    _ = say(signed_in("Bo"), "A")
    tab = signed_in("Bo").open_tab("/proposals/1")
    tab.click("Correct")
    tab.type("Your words", "B")
    tab.set_network(:offline)
    tab.click("Save correction")
    wait(2m)
    expect tab.value("Your words") == "B"
    tab.set_network(:ok)
    wait(1m)
    tab.click("Save correction")
    expect entries().map(it => it.deed) == [:posted, :commented("B"), :corrected]
  })
}

test "the Process page says what a correction counts as" with scenarios, test_tabs {
  play(() => {
    tab = admitted("Ann").open_tab("/process")
    expect tab.has_text(css(".steps"), "counts as taking part and uses one of your allowance")
  })
}
