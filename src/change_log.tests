import calls
import test_tabs { css }
import server/scenarios { wait }
import ./main { play }
import ./people
import ./roster
import ./scenes {
  admitted, admitted_invitee, joined, listed, log_read_by, record_at, rename_to, set_limits,
  the_chair, three_with_a_proposal,
}

test "maintainers see what the chair did to the roster and the limits" with scenarios, test_tabs {
  play(() => {
    ((ann, _, _), chair) = (three_with_a_proposal(), the_chair())
    wait(48h)
    chair.send(Server.roster.retire(listed("Bo").id))
    chair.send(Server.roster.reinstate(listed("Bo").id))
    record_at("Cy", "Cedar")
    for _ in 0..2 { set_limits(window_days: 90, comment_days: 3) }

    expect log_read_by(ann) == [
      "Chair changed the comment period from 10 to 3 days",
      "Chair changed Cy's employer from Birch to Cedar",
      "Chair reinstated Bo",
      "Chair retired Bo",
      "Chair admitted Cy (Birch)",
      "Chair admitted Bo (Acme)",
      "Chair admitted Ann (Acme)",
    ]
    expect log_read_by(chair) == log_read_by(ann)
    times = ann.open_tab("/log").texts(css(".log small"))
    expect times[3].starts_with("Mar 3, 2027, 9:00") and times[4].starts_with("Mar 1, 2027, 9:00")
    expect joined("Mal").open_tab("/log").is_visible("You're nearly in")
  })
}

test "disabling, renaming and inviting again are logged, unless they change nothing"
    with scenarios, test_tabs {
  play(() => {
    (ann, _, _, chair) =
      (admitted("Ann", "Acme"), admitted("Bo", "Acme"), admitted_invitee("di"), the_chair())
    for _ in 0..2 {
      record_at("Ann", "ACME")
      chair.send(Server.people.set_disabled(listed("Bo").id, true))
      chair.send(Server.roster.retire(listed("Bo").id))
      chair.send(Server.people.invite("Diana", "di@example.com", :member))
      rename_to(chair, "Maya")
      rename_to(ann, "Anna")
      rename_to(ann, "Ann")
      set_limits(window_days: 7, comment_days: 1)
    }

    rename_to(joined("Mal"), "Mallory")
    expect log_read_by(ann) == [
      "Anna renamed “Anna” to “Ann”",
      "Ann renamed “Ann” to “Anna”",
      "Maya changed the comment period from 10 to 1 day",
      "Maya changed the activity window from 90 to 7 days",
      "Anna renamed “Anna” to “Ann”",
      "Ann renamed “Ann” to “Anna”",
      "Chair renamed “Chair” to “Maya”",
      "Chair renamed “di” to “Diana”",
      "Chair disabled Bo's account",
      "Chair retired Bo",
      "Chair admitted di (Independent)",
      "Chair admitted Bo (Acme)",
      "Chair admitted Ann (Acme)",
    ]
    expect not ann.post_call(Server.change_log.page(1)).contains("example.com")
  })
}

test "the log's pages have each entry once, newest first" with scenarios, test_tabs {
  play(() => {
    (chair, size) = (the_chair(), each(0, 50, 51))
    for count in 1..=size { rename_to(chair, "{count}") }
    pages =
      List.filled_by(max(1, size.ceil_div(50)), i => chair.send(Server.change_log.page(i + 1)))
    names = pages.flat_map(it => it.entries.map(entry => if entry.change is :renamed(_, new) {
      Text(new)
    } else {
      ""
    }))

    expect names == List.filled_by(size, back => Text("{size - back}"))
    expect chair.send(Server.change_log.page(-1)) == pages[0]
    expect chair.send(Server.change_log.page(1 << 50)) == pages[pages.size - 1]

    tab = chair.open_tab("/")
    tab.click("Log")
    expect tab.count(css(".change")) == min(size, 50)
    expect tab.is_visible("Nothing has been logged yet.") == (size == 0)
    if size > 50 {
      tab.click("Next page")
      expect tab.texts(css(".change")) == ["Chair renamed “Chair” to “1”"]
    }
  })
}
