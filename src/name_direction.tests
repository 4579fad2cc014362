// No name, of a person or an employer, turns its own letters or the words beside it around.
import test_tabs { BrowserTab, css }
import server/scenarios { checkpoint, wait }
import ../share/names { isolated, plain }
import ./main { play }
import ./name_comparison { comparison_key }
import ./people
import ./roster
import ./scenes {
  endorse, five_with_a_proposal, id_of, joined, listed, log_read_by, mail_to, post, record_at,
  rename_to, signed_in, the_chair, three_with_a_proposal,
}
import ./taking_part

// Its letters are n, n and A, and a browser that obeyed it would draw "Ann".
const backward_ann = "\u{202e}nnA\u{202c}"

test "Ed can't read as Ann by turning his name around" with scenarios, test_tabs {
  play(() => {
    _ = five_with_a_proposal()
    (ed, di) = (signed_in("Ed"), signed_in("Di"))
    rename_to(ed, each(backward_ann, "\u{202e}nnA"))
    ed.send(Server.taking_part.comment(1, "I've changed my mind."))
    endorse(["Ed"])

    tab = di.open_tab("/proposals/1")
    expect tab.texts(css(".deed"))[1..] == ["nnA commented", "nnA endorsed it"]
    expect tab.texts(css(".roll .name")).sorted() == ["Ann", "Bo", "Cy", "Di", "nnA"]
    tab.visit("/maintainers")
    expect tab.texts(css(".person .name")) == ["Ann", "Bo", "Cy", "Di", "nnA"]
    expect log_read_by(di)[0] == "Ed renamed “Ed” to “nnA”"
  })
}

test "nor can an employer read as Acme" with scenarios, test_tabs {
  play(() => {
    (ann, _, _) = three_with_a_proposal()
    record_at("Bo", "\u{202e}emcA\u{202c}")
    expect ann.open_tab("/maintainers").texts(css(".employer")) == ["Acme", "emcA", "Birch"]
    expect log_read_by(ann)[0] == "Chair changed Bo's employer from Acme to emcA"
    tab = ann.open_tab("/proposals/{post(ann)}")
    expect tab.texts(css(".roll .employer")) == ["Acme", "emcA", "Birch"]
  })
}

// Unicode's twelve direction marks, and what ends a paragraph or a segment for its bidi algorithm.
const turning: [Char] = [
  '\u{61c}', '\u{200e}', '\u{200f}', '\u{202a}', '\u{202b}', '\u{202c}', '\u{202d}', '\u{202e}',
  '\u{2066}', '\u{2067}', '\u{2068}', '\u{2069}', '\u{1c}', '\u{1d}', '\u{1e}', '\u{1f}', '\u{85}',
  '\u{2029}',
]

type Script = latin | hebrew | arabic

table Script.letter(self) -> Char {
  :latin  => 'é'
  :hebrew => 'ש'
  :arabic => 'س'
}

fn right_to_left_letters(text: Str) -> Int { text.chars.list().count(it => it is 'ש' | 'س') }

// Leaves out each stretch that's between Unicode's two isolating marks, and has no other mark.
fn outside_isolates(text: Str) -> Text {
  parts = text.split_text("\u{2067}").list()
  Text(parts[0])
    + parts[1..]
      .map(part => {
        (inside, after) = part.cut_text("\u{2069}")
        expect not inside.chars.list().any(it => turning.has(it))
        Text(after else panic("an isolate isn't closed"))
      })
      .join("")
}

// A letter that reads from right to left pulls the words around it along, unless it's isolated.
fn expect_nothing_turned(tab: BrowserTab) {
  words = outside_isolates(tab.texts(css("body")).join(""))
  expect not words.chars.list().any(it => turning.has(it))
  expect not outside_isolates(tab.screen()).chars.list().any(it => turning.has(it))
  expect right_to_left_letters(words) == tab.texts(css("bdi, .avatar")).sum(right_to_left_letters)
}

test "no name can turn any words around, on any screen or in a mail" with scenarios, test_tabs {
  set_time_limit(2m)
  play(() => {
    ((ann, bo, cy), newcomer, chair) = (three_with_a_proposal(), joined("new"), the_chair())
    (bo_id, letter) = (listed("Bo").id, each(Script.all).letter())
    name = Text.from_chars(turning.flat_map(mark => [mark, letter]))
    record_at("Bo", "{name}1")
    for number, person in [bo, newcomer, chair] { rename_to(person, "{name}{number}") }
    for _ in 0..2 { bo.send(Server.taking_part.raise_concern(1, "No.")) }
    chair.send(Server.taking_part.clear_concern(1, 0, "Settled."))
    bo.send(Server.taking_part.withdraw(post(bo), "Never mind."))
    _ = post(bo)
    chair.send(Server.roster.admit(id_of(chair, "new"), :company("{name}2")))
    rename_to(joined("newer"), "{name}3")
    since = checkpoint()
    chair.send(Server.roster.retire(bo_id))
    for is_disabled in [true, false] { chair.send(Server.people.set_disabled(bo_id, is_disabled)) }
    chair.send(Server.roster.reinstate(bo_id))

    tab = chair.open_tab("/")
    for screen in ["/", "/decisions", "/people", "/log", "/account", "/proposals/3"] {
      tab.visit(screen)
      expect_nothing_turned(tab)
    }

    tab.hover(css(".seat:first-child"))
    wait(2s)
    expect_nothing_turned(tab)
    tab.visit("/proposals/1")
    tab.click("Clear as chair…")
    expect_nothing_turned(tab)

    bos_menu = css("tbody tr:has(.color-2) button[aria-haspopup]")
    for steps in [[bos_menu, "Retire…"], [bos_menu, "Change employer…"]] {
      tab.visit("/maintainers")
      for step in steps { tab.click(step) }
      expect_nothing_turned(tab)
    }

    tab.visit("/maintainers")
    tab.click(css(".list li:last-child button"))
    tab.click("An employer")
    tab.type("Employer's name", "1")
    expect_nothing_turned(tab)

    notices = mail_to("Bo", since).filter(it => it.contains("{letter}"))
    expect notices.size == 2
    mail = outside_isolates(notices.join(""))
    expect not mail.chars.list().any(it => turning.has(it)) and right_to_left_letters(mail) == 0
  })
}

test "a form has the name as it's read, and saving that changes nothing" with scenarios, test_tabs {
  play(() => {
    (ann, bo, _) = three_with_a_proposal()
    rename_to(bo, backward_ann)
    record_at("nnA", "\u{202e}emcA")
    (log, own, office) =
      (log_read_by(ann), bo.open_tab("/account"), the_chair().open_tab("/maintainers"))
    expect own.value("Your name") == "nnA"
    own.click("Change name")
    office.click("Change nnA")
    office.click("Change employer…")
    expect office.value("Employer's name") == "emcA"
    office.click("Save")
    expect office.count(css("dialog")) == 0 and log_read_by(ann) == log

    own.type("Your name", "שרה")
    own.click("Change name")
    record_at("שרה", "Acme")
    expect log_read_by(ann)[..2]
      == ["Chair changed שרה's employer from emcA to Acme", "nnA renamed “nnA” to “שרה”"]
  })
}

test "only a name with no other letters is laid out from the right" with scenarios, test_tabs {
  play(() => {
    (ann, _, _) = three_with_a_proposal()
    (name, direction, isolate) = each(
      ("שרה כ.", "rtl", '\u{2067}'),
      ("سارة 2", "rtl", '\u{2067}'),
      ("\u{5f3}n\u{5f3}n\u{5f3}A", "ltr", '\u{2066}'),
      ("\u{70f}n\u{70f}n\u{70f}A", "ltr", '\u{2066}'),
    )
    rename_to(ann, name)
    expect ann.open_tab("/proposals/1").attribute(css(".deed bdi"), "dir") == direction
    expect isolated(name) == "{isolate}{name}\u{2069}"
  })
}

test "a name keeps its letters, joiners and spaces, and is never shown as nothing" {
  name = each("שרה כהן", "علی\u{200c}رضا", "O'Neill  (2)", "👩\u{200d}💻")
  expect plain(name) == name
  expect plain("Ann\nLee") == "Ann Lee" and plain("\u{202e} \u{202c}") == "?"
}

// So the names that were kept apart when they were saved are still apart when they're read.
test "a name is shown with the letters by which it's compared" (name: Text, marks: List<u8>) {
  typed = Text.from_chars(marks.map(it => turning[Int(it) % turning.size])) + name
  expect comparison_key(plain(typed)) == comparison_key(typed)
}
