import test_tabs { css }
import server/scenarios { wait }
import ./main { play }
import ./scenes { admitted, all_endorse, post }
import ./taking_part

test "the record lists what has been decided, newest first, and nothing that's open"
    with scenarios, test_tabs {
  play(() => {
    (ann, bo, cy, di) =
      (admitted("Ann", "Acme"), admitted("Bo", "Acme"), admitted("Cy"), admitted("Di"))
    at_first = di.open_tab("/decisions")
    expect at_first.has_text(css("main"), "Nothing has been decided yet.")
    at_first.close()

    _ = (post(bo, "Use spaces"), post(ann, "Use tabs"), post(cy, "Use both"))
    all_endorse([ann, bo, cy], 2)
    wait(48h)
    bo.send(Server.taking_part.withdraw(1, "Tabs are winning."))
    wait(240h)
    _ = admitted("Ed")  // The record counts each proposal's roll, and not today's maintainers.

    tab = di.open_tab("/decisions")
    expect tab.texts(css("td")) == [
      "Use tabs #2", "Passed", "Mar 11, 2027", "Ann", "3 of 4", "2",
      "Use spaces #1", "Withdrawn", "Mar 3, 2027", "Bo", "0 of 4", "0",
    ]
    tab.type("Search", "spaces")
    wait(1s)
    expect tab.texts(css("td a")) == ["Use spaces #1"]
  })
}
