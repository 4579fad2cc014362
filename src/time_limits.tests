import test_tabs { css }
import server/scenarios { wait }
import ./main { play }
import ./proposals
import ./scenes {
  all_endorse, listed, log_read_by, outcome, post, the_chair, three_with_a_proposal,
}

test "the chair's new limits apply to later proposals, and not to open ones"
    with scenarios, test_tabs {
  play(() => {
    (ann, _, cy) = three_with_a_proposal()
    tab = the_chair().open_tab("/process")
    tab.type("Activity window, in days", "7")
    tab.type("Comment period, in days", "0")
    tab.click("Save")
    expect tab.is_visible("Choose from 1 to 90 days.")
    tab.type("Comment period, in days", "3")
    tab.click("Save")
    expect tab.has_text(css(".steps"), "in the last 7 days")
      and tab.has_text(css(".steps"), "has 3 days to object")
    tab.close()

    all_endorse([ann, cy], 1)
    all_endorse([ann, cy], post(ann))

    // The second ends sooner.
    expect ann.send(Server.proposals.open()).map(it => it.number) == [2, 1]
    page = ann.open_tab("/proposals/1")
    expect page.is_visible("10 days of final comment")
      and page.has_text(css("aside"), "the 90 days before")
    page.visit("/proposals/2")
    expect page.is_visible("3 days of final comment")
      and page.has_text(css("aside"), "the 7 days before")
    page.close()

    wait(24h * 8)
    expect outcome(1) is :open and outcome(2) is :passed(_)
    expect listed("Bo").standing is :away
  })
}

fn days_of_term(number: Int) -> Int? {
  summary = the_chair().send(Server.proposals.one(number)).summary
  (try summary.term_ends_at - summary.opened_at).ms() / 24h.ms()
}

test "the chair sets the term for later proposals, within its bounds, and that's logged"
    with scenarios, test_tabs {
  play(() => {
    (ann, _, _) = three_with_a_proposal()
    wait(24h * 5)
    tab = the_chair().open_tab("/process")
    for days in ["13", "366"] {
      tab.type("Term, in days", days)
      tab.click("Save")
      expect tab.is_visible("Choose from 14 to 365 days.")
    }

    tab.type("Term, in days", "14")
    tab.click("Save")
    expect log_read_by(ann)[..2]
      == ["Chair changed the term from 60 to 14 days", "Chair admitted Cy (Birch)"]
    expect days_of_term(post(ann)) == 14 and days_of_term(1) == 60
  })
}

test "a maintainer can't change the limits" with scenarios, test_tabs {
  play(() => {
    (ann, _, _) = three_with_a_proposal()
    expect not ann.open_tab("/process").is_visible("Save")
    shorter = Edit.of(ann.send(Server.time_limits.current()), Limits {
      window_days: 7,
      comment_days: 1,
      term_days: 14,
    })

    expect ann.send(Server.time_limits.change(shorter)) fails e and e.kind is :forbidden
  })
}

test "a change that leaves out the term is refused" with scenarios {
  play(() => {
    was = `{"window_days":90,"comment_days":10,"term_days":60}`
    without_term = `{"window_days":7,"comment_days":10}`
    for (new, status) in [(without_term, 400), (was, 200)] {
      body = "\{\"limits\":\{\"was\":{was},\"now\":{new}}}"
      expect the_chair().post("/_calls/time_limits/change", body).status() == status
    }
  })
}
