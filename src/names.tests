// No maintainer or chair takes another's name.
import test_tabs { css }
import server/scenarios
import ./account { joined, rename_to }
import ./change_log { log_read_by }
import ./main { play }
import ./roster { listed, the_chair }
import ./taking_part { three_with_a_proposal }

const taken = "Another maintainer or chair has that name, or one that looks like it."

test "Bo can't speak as Cy or the chair, but can respell his own name" with scenarios, test_tabs {
  play(() => {
    (ann, bo, _) = three_with_a_proposal()
    tab = bo.open_tab("/account")
    for name in ["Cy", "c y.", "Chair", "\u{421}y\u{200b}", "BO"] {
      tab.type("Your name", name)
      tab.click("Change name")
      expect tab.has_text(css("main"), taken) == (name != "BO")
    }

    expect log_read_by(ann)[..2] == ["Bo renamed “Bo” to “BO”", "Chair admitted Cy (Birch)"]
  })
}

test "a newcomer can choose any name, but isn't admitted with one that's taken"
    with scenarios, test_tabs {
  play(() => {
    (_, newcomer) = (three_with_a_proposal(), joined("young", called: "Cy"))
    for name in ["Ann", "Cy"] { rename_to(newcomer, name) }
    tab = the_chair().open_tab("/maintainers")
    tab.click("Admit Cy")
    tab.click("They're independent")
    tab.click("Admit")
    expect tab.has_text(css("dialog"), taken)
    rename_to(newcomer, "Cy Young")
    tab.click("Admit")
    expect listed("Cy Young").standing is :active
  })
}
