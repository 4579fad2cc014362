// These tests find each export by themselves, so they cover any that's added later.
import server/access_test { Customer }
import server/scenarios { TestClient, anonymous, checkpoint }
import server/two_worlds
import ./main { play }
import ./people
import ./reset
import ./scenes { admitted, all_endorse, id_of, joined, mailed_code, post, revise, the_chair }
import ./taking_part

// Maintainers all work on the same data, so what's tested is who is kept out of it.
test "each route refuses those that it isn't for" with scenarios {
  set_time_limit(5m)
  access_test.run(play, set_up_users, [:shared("/*")])
}

test "only a chair can tell what someone's email address is" with scenarios {
  set_time_limit(5m)
  two_worlds.run(play, worlds => {
    (chair, bo) = (the_chair(), admitted("bo"))
    _ = worlds.secretly_either(
      owner: chair,
      outsiders: [bo, anonymous()],
      () => chair.post_call(Server.people.invite("Ann", "ann@example.com", :member)),
      () => chair.post_call(Server.people.invite("Ann", "amy@example.com", :member)),
    )
    try_resets([bo, anonymous()])
  })
}

test "a newcomer or a visitor can't tell that there's a proposal" with scenarios {
  set_time_limit(5m)
  two_worlds.run(play, worlds => {
    (ann, newcomer) = (admitted("ann"), joined("mal"))
    posting =
      Server.taking_part.post(Wording { title: "Fix the hole", body: "It's in the parser." })
    _ = worlds.secretly(
      owner: ann,
      outsiders: [newcomer, anonymous()],
      () => ann.post_call(posting),
    )
    try_resets([newcomer, anonymous()])
  })
}

// two_worlds can't make up a mailed code. So each outsider asks for Ann's link and guesses at it,
// and then uses a real one. That's for a spare account, since it signs its owner out.
fn try_resets(outsiders: [TestClient]) {
  for position, outsider in outsiders {
    outsider.send(Server.reset.send_link("ann@example.com"))
    expect outsider.send(Server.reset.set_password("ann@example.com", "a-password")) fails e
      and e.kind is :invalid

    spare: Text = "spare{position}"
    (_, since) = (joined(spare), checkpoint())
    outsider.send(Server.reset.send_link("{spare}@example.com"))
    outsider.send(Server.reset.set_password(mailed_code(spare, since), "another-password"))
  }
}

// Each lists what may be used after `except`, so that a route that's added later is refused too.
const not_for_newcomers = """
  /_calls/* except /_calls/account/* /_calls/reset/* /_calls/session /_calls/sign_out
  """

const only_for_chairs = """
  /_calls/people/* /_calls/time_limits/change /_calls/allowance/change /_calls/roster/*
  except /_calls/roster/list /_calls/roster/come_back
  """

// This is called for each of two users, on one server.
fn set_up_users(name: Str) -> Customer {
  (user, newcomer, chair) = (admitted(name), joined("new-{name}"), the_chair())
  (signed_out, disabled) = (admitted("old-{name}"), admitted("left-{name}"))
  expect signed_out.post("/_calls/sign_out", "").status() == 204
  chair.send(Server.people.set_disabled(id_of(chair, "left-{name}"), true))
  take_part(user)
  Customer {
    people: [copy user],
    staff: [chair],
    staff_only: ["/_calls/people/*"],
    refused: [
      (user, only_for_chairs),
      (newcomer, not_for_newcomers),
      (disabled, not_for_newcomers),
      (signed_out, "/_calls/account/me"),
    ],
  }
}

// Gives each route a proposal or a concern to work on.
fn take_part(author: TestClient) {
  number = post(author)
  revise(author, "Nowhere.", number)
  all_endorse([author], number)
  author.send(Server.taking_part.raise_concern(number, "No."))
  _ = post(author)
}
