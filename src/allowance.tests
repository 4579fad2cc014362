import server/scenarios { TestClient, checkpoint, kill, start, wait }
import ./main { play }
import ./proposals
import ./taking_part { all_endorse, three_with_a_proposal }

const spent = "You've used up today's allowance. It renews at midnight UTC."

fn comment(client: TestClient, times: Int = 1) {
  for _ in 0..times { client.send(Server.taking_part.comment(1, "Me too.")) }
}

fn until_midnight() -> Duration { Duration.from_ms(24h.ms() - checkpoint().at % 24h.ms()) }

test "a flood stops at 100 a day, but for a first concern, until midnight UTC" with scenarios {
  play(() => {
    (ann, bo, cy) = three_with_a_proposal()
    all_endorse([ann, cy])
    comment(bo, times: 100)
    expect comment(bo) fails e and e.message == spent
    kill()
    start([])
    expect comment(bo) fails e and e.message == spent
    comment(cy)

    objecting = Server.taking_part.raise_concern(1, "No.")
    bo.send(objecting)
    expect ann.send(Server.proposals.one(1)).summary.progress.period is :stopped
    bo.send(Server.taking_part.clear_concern(1, 0, none))
    wait(until_midnight() - 1s)
    expect bo.send(objecting) fails e and e.message == spent
    wait(1s)
    bo.send(objecting)
  })
}
