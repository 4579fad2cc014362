import calls { Edit }
import server/scenarios { anonymous, checkpoint, wait }
import ./main { play }
import ./proposals
import ./reset
import ./roster
import ./scenes {
  admitted, admitted_invitee, invitation_for, listed, mail_to, mailed_code, names_on, post,
  set_password, signed_in, the_chair,
}

fn roll_of(number: Int) -> ShownRoll { the_chair().send(Server.proposals.one(number)).summary.roll }

test "a roll has those who recently joined or took part, and its author" with scenarios {
  play(() => {
    for name in ["Author", "Drifter", "Poster"] { _ = admitted(name) }
    wait(24h * 80)
    _ = post(signed_in("Poster"))
    wait(24h * 20)
    _ = (admitted("Newbie"), admitted("Retiree"))
    the_chair().send(Server.roster.retire(listed("Retiree").id))

    author = signed_in("Author")
    expect names_on(author.send(Server.rolls.next(false))) == ["Newbie", "Poster"]
    preview = author.send(Server.rolls.next(true))
    expect names_on(preview) == ["Author", "Newbie", "Poster"]
    expect roll_of(post(author)) == preview
  })
}

test "a roll stays as it was, whoever joins, retires, drifts away or changes jobs" with scenarios {
  play(() => {
    (ann, _, _) = (admitted("Ann", "Acme"), admitted("Bo", "Acme"), admitted("Cy"))
    (number, chair, bo) = (post(ann), the_chair(), listed("Bo"))
    at_opening = roll_of(number)

    _ = admitted("Di")
    chair.send(Server.roster.retire(listed("Cy").id))
    _ = chair.send(Server.roster.record_employer(bo.id, Edit.of(bo.employer, :independent)))
    wait(24h * 100)
    expect roll_of(number) == at_opening and names_on(at_opening) == ["Ann", "Bo", "Cy"]
  })
}

test "neither a retired maintainer nor a chair who isn't one can post" with scenarios {
  play(() => {
    (ann, chair) = (admitted("Ann"), the_chair())
    chair.send(Server.roster.retire(listed("Ann").id))
    for person in [ann, chair] {
      expect post(person) fails e and e.message == "Only a current maintainer can post a proposal."
    }
  })
}

test "an invitee has no seat until they accept, which counts as joining as a reset doesn't"
    with scenarios {
  play(() => {
    (ann, _) = (admitted("Ann", "Acme"), admitted("Cy", "Birch"))
    for name in ["di", "ed"] { _ = admitted_invitee(name) }
    since = checkpoint()
    expect names_on(roll_of(post(ann))) == ["Ann", "Cy"]
    expect names_on(ann.send(Server.rolls.next(true))) == ["Ann", "Cy"]
    wait(24h * 100)

    // Cy hears of the posting, and both get its reminder and hear of its lapse.
    expect since.outgoing_calls("MAIL").size == 5
    expect ["Ann", "Cy"].map(name => mail_to(name, since).size) == [2, 3]

    set_password(invitation_for("di"))  // Her first invitation only lasted a week.
    wait(24h * 50)
    later = checkpoint()
    anonymous().send(Server.reset.send_link("di@example.com"))
    set_password(mailed_code("di", later))
    wait(24h * 39)
    expect names_on(roll_of(post(signed_in("Ann")))) == ["Ann", "di"]
    wait(48h)
    expect names_on(roll_of(post(signed_in("Ann")))) == ["Ann"]
  })
}
