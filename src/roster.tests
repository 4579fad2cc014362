import test_tabs { css }
import server/scenarios { TestClient }
import ./account { joined, signed_in }
import ./main { play }
import ./people { id_of }

pub fn the_chair() -> TestClient { signed_in("chair") }

// Has someone join, and the chair admit them. With no company, they're independent.
pub fn admitted(name: Str, company: Str? = none) -> TestClient {
  (newcomer, chair) = (joined(name), the_chair())
  employer: Employer = if company is some(named) { :company(named) } else { :independent }
  chair.send(Server.roster.admit(id_of(chair, name), employer))
  newcomer
}

test "a newcomer sees the maintainers only once the chair admits them" with scenarios, test_tabs {
  play(() => {
    (ann, bo, chair) = (admitted("Ann", "Acme"), joined("Bo"), the_chair())
    admitting = Server.roster.admit(id_of(chair, "Bo"), :independent)
    expect bo.send(Server.roster.list()) fails e and e.message.contains("hasn't admitted you")
    expect bo.send(admitting) fails e and e.kind is :forbidden
    expect ann.send(admitting) fails e and e.kind is :forbidden

    chair.send(admitting)
    expect bo.send(Server.roster.list()).map(it => it.name).sorted() == ["Ann", "Bo"]
    expect chair.send(admitting) fails e and e.message == "They've already been admitted."
    expect chair.send(Server.roster.admit("nobody", :independent)) fails e and e.kind is :not_found
  })
}
