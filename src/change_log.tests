import calls { Edit }
import test_tabs { css }
import server/scenarios { TestClient, wait }
import ./account { joined }
import ./main { play }
import ./roster { listed, record_at, the_chair }
import ./taking_part { three_with_a_proposal }
import ./time_limits { Limits }

fn set_limits(window_days: Int, comment_days: Int) {
  saved = the_chair().send(Server.time_limits.current())
  _ = the_chair()
    .send(Server.time_limits.change(Edit.of(saved, Limits { window_days, comment_days })))
}

pub fn log_read_by(reader: TestClient) -> List<Text> {
  tab = reader.open_tab("/log")
  sentences = tab.texts(css(".change"))
  tab.close()
  sentences
}

test "maintainers see what the chair did to the roster and the limits" with scenarios, test_tabs {
  play(() => {
    ((ann, _, _), chair) = (three_with_a_proposal(), the_chair())
    wait(48h)
    chair.send(Server.roster.retire(listed("Bo").id))
    chair.send(Server.roster.reinstate(listed("Bo").id))
    record_at("Cy", "Cedar")
    for _ in 0..2 { set_limits(90, 3) }

    expect log_read_by(ann) == [
      "Chair changed the comment period from 10 to 3 days",
      "Chair changed Cy's employer from Birch to Cedar",
      "Chair reinstated Bo",
      "Chair retired Bo",
      "Chair admitted Cy (Birch)",
      "Chair admitted Bo (Acme)",
      "Chair admitted Ann (Acme)",
    ]
    expect log_read_by(chair) == log_read_by(ann)
    times = ann.open_tab("/log").texts(css(".log small"))
    expect times[3].starts_with("Mar 3, 2027, 9:00") and times[4].starts_with("Mar 1, 2027, 9:00")
    expect joined("Mal").open_tab("/log").is_visible("You're nearly in")
  })
}
