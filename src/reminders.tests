import server/scenarios { Checkpoint, checkpoint, kill, set_peer, start, wait }
import ./account
import ./main { play }
import ./roster
import ./scenes {
  endorse, five_with_a_proposal, lapsed_with_a_concern, listed, mails, object, record_at, reopen,
  signed_in, the_chair, wait_until,
}
import ./taking_part

fn reminded(since: Checkpoint) -> List<Int> { mails(since, "will lapse on") }

test "on day 53, one reminder goes to the author and to those who haven't endorsed" with scenarios {
  play(() => {
    (day_0, since) = (five_with_a_proposal(), checkpoint())
    endorse(["Ann", "Cy"])
    wait_until(day_0 + 24h * 53 - 1m)
    expect reminded(since) == [0, 0, 0, 0, 0]
    wait(1m)
    expect mails(since, "Proposal #1 will lapse on Fri, 30 Apr 2027 09:00") == [1, 1, 0, 1, 1]
    kill()
    start([])
    wait(24h * 10)
    expect reminded(since) == [1, 1, 0, 1, 1]
  })
}

test "it goes to an endorser whose concern is live, and not to someone who would add nothing"
    with scenarios {
  play(() => {
    (_, since) = (five_with_a_proposal(), checkpoint())
    for name in ["Cy", "Di"] { object(name) }
    endorse(["Ann", "Cy", "Di"])
    signed_in("Di").send(Server.taking_part.clear_concern(1, 1, none))
    wait(24h * 54)
    expect reminded(since) == [1, 0, 1, 0, 0]
  })
}

test "it goes to a retiree whose concern was carried over, unless their mail is off"
    with scenarios {
  play(() => {
    _ = lapsed_with_a_concern()
    the_chair().send(Server.roster.retire(listed("Di").id))
    (is_wanted, since) = (each(true, false), checkpoint())
    signed_in("Di").send(Server.account.choose_mail(is_wanted))
    _ = reopen("Bo")
    wait(24h * 54)
    expect reminded(since) == [0, 1, 0, if is_wanted { 1 } else { 0 }, 0]
  })
}

test "none is sent if a period is running on day 53, even one that's stopped later" with scenarios {
  play(() => {
    (day_0, since) = (five_with_a_proposal(), checkpoint())
    endorse(["Ann", "Cy"])
    wait_until(day_0 + 24h * 50)
    endorse(["Di"])
    wait(24h * 4)
    if each(false, true) { object("Ed") }
    wait(24h * 10)
    expect reminded(since) == [0, 0, 0, 0, 0]
  })
}

test "a server that was down on day 53 sends it late, if no period was running then"
    with scenarios {
  play(() => {
    (day_0, since) = (five_with_a_proposal(), checkpoint())
    (majority_on, expected) = each((42, [1, 0, 0, 1, 1]), (44, [0, 0, 0, 0, 0]))
    record_at("Cy", "Acme")
    wait_until(day_0 + 24h * majority_on)
    endorse(["Ann", "Bo", "Cy"])
    kill()
    wait_until(day_0 + 24h * 55)
    start([])
    expect reminded(since) == expected
  })
}

type Meanwhile = nothing | endorsement | period | lapse

test "a reminder that's held up is dropped once it's out of date" with scenarios {
  play(() => {
    day_0 = five_with_a_proposal()
    wait_until(day_0 + 24h * 53 - 1m)
    set_peer("smtp", :down)
    wait(1h)
    var expected = [0, 0, 0, 0, 0]
    meanwhile = each(Meanwhile.all)
    match meanwhile {
      :nothing => expected = [1, 1, 1, 1, 1]
      :endorsement => {
        endorse(["Cy"])
        expected = [1, 1, 0, 1, 1]
      }
      :period => endorse(["Bo", "Cy", "Di"])
      :lapse => {}
    }

    kill()
    if meanwhile is :lapse { wait(24h * 7) }
    since = checkpoint()
    set_peer("smtp", :ok)
    start([])
    wait(15m)
    expect reminded(since) == expected
  })
}
