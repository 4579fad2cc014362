import test_tabs { css }
import server/scenarios
import ./main { play }
import ./scenes { admitted, post }

test "seven companies have a color each, the eighth has the first's, and an independent has none"
    with scenarios, test_tabs {
  play(() => {
    for number in 1..=8 { _ = admitted("P{number}", "Company {number}") }
    di = admitted("Di")
    for screen in ["/maintainers", "/proposals/{post(di)}"] {
      tab = di.open_tab(screen)
      expect List.filled_by(8, color => tab.texts(css(".employer.color-{color}"))) == [
        ["Independent"],
        ["Company 1", "Company 8"],
        ["Company 2"],
        ["Company 3"],
        ["Company 4"],
        ["Company 5"],
        ["Company 6"],
        ["Company 7"],
      ]
    }
  })
}
