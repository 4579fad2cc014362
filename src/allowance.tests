import test_tabs { css }
import server/scenarios { checkpoint, kill, start, wait }
import ./main { play }
import ./proposals
import ./scenes {
  all_endorse, comment, joined, log_read_by, post, rename_to, revise, set_allowance, the_chair,
  three_with_a_proposal,
}
import ./taking_part

const spent = "You've used up today's allowance. It renews at midnight UTC."

fn until_midnight() -> Duration { Duration.from_ms(24h.ms() - checkpoint().at % 24h.ms()) }

test "a flood stops at 100 a day, but for a first concern, until midnight UTC" with scenarios {
  play(() => {
    (ann, bo, cy) = three_with_a_proposal()
    all_endorse([ann, cy])
    comment(bo, times: 100)
    expect comment(bo) fails e and e.message == spent
    kill()
    start([])
    expect comment(bo) fails e and e.message == spent
    comment(cy)

    objecting = Server.taking_part.raise_concern(1, "No.")
    bo.send(objecting)
    expect ann.send(Server.proposals.one(1)).summary.progress.period is :stopped
    bo.send(Server.taking_part.clear_concern(1, 0, none))
    wait(until_midnight() - 1s)
    expect bo.send(objecting) fails e and e.message == spent
    wait(1s)
    bo.send(objecting)
  })
}

test "six kinds of request each use one if they're accepted, and the rest are free" with scenarios {
  play(() => {
    (ann, _, _) = three_with_a_proposal()
    set_allowance(20)
    for _ in 0..2 {
      revise(ann, "Nowhere.")
      rename_to(ann, "Anna")
    }

    all_endorse([ann])
    expect all_endorse([ann]) fails e and e.message.contains("already endorsed")
    ann.send(Server.taking_part.raise_concern(1, "No."))
    comment(ann, times: 15)

    ann.send(Server.taking_part.take_back(1))
    ann.send(Server.taking_part.clear_concern(1, 0, none))
    expect comment(ann) fails e and e.message == spent
    expect post(ann) fails e and e.message == spent
    expect revise(ann, "Somewhere.") fails e and e.message == spent
    expect rename_to(ann, "Ann") fails e and e.message == spent
    expect all_endorse([ann]) fails e and e.message == spent
    expect ann.send(Server.taking_part.raise_concern(1, "No.")) fails e and e.message == spent
    ann.send(Server.taking_part.withdraw(1, "Never mind."))

    set_allowance(21)
    _ = post(ann)
    expect post(ann) fails e and e.message == spent
    ann.send(Server.taking_part.raise_concern(2, "No."))
  })
}

test "a newcomer's renames are counted too" with scenarios {
  play(() => {
    mal = joined("Mal")
    set_allowance(20)
    for count in 0..20 { rename_to(mal, "Mal {count}") }
    expect rename_to(mal, "Mal") fails e and e.message == spent
  })
}

// ## Through the page

test "the chair sets the allowance, which is shown and logged" with scenarios, test_tabs {
  play(() => {
    ((ann, _, _), tab) = (three_with_a_proposal(), the_chair().open_tab("/process"))
    for typed in ["19", "100001", "100000"] {
      tab.type("Daily allowance", typed)
      tab.click("Save allowance")
      expect tab.is_visible("Choose from 20 to 100,000.") == (typed != "100000")
    }

    set_allowance(100_000)
    expect log_read_by(ann)[..2]
      == ["Chair changed the daily allowance from 100 to 100,000", "Chair admitted Cy (Birch)"]
    hers = ann.open_tab("/process")
    expect hers.has_text(css(".steps"), "You can make 100,000")
      and not hers.is_visible("Save allowance")
  })
}

test "each form says when the allowance renews, and keeps what was typed"
    with scenarios, test_tabs {
  play(() => {
    (ann, _, _) = three_with_a_proposal()
    set_allowance(20)
    comment(ann, times: 19)
    (address, field, button) = each(
      ("/proposals/1", "Your reply", "Comment"),
      ("/proposals/1/revise", "Title", "Save revision"),
      ("/new", "Title", "Post proposal"),
      ("/account", "Your name", "Change name"),
    )
    tab = ann.open_tab(address)
    if address == "/new" {
      tab.type("What do you propose, and why?", "They're smaller.")
    }

    tab.type(field, "One more")
    tab.click(button)
    expect tab.is_visible(spent) and tab.value(field) == "One more"
  })
}
