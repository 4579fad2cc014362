// What people write, as the page shows it. site/src/formatting.tests has the finer points.
import test_tabs { BrowserTab, css }
import server/scenarios
import ./main { play }
import ./proposal { Wording }
import ./roster { admitted }
import ./taking_part

// Ann posts these words, and also makes them a comment.
fn page_with(words: Str) -> BrowserTab {
  ann = admitted("Ann", "Acme")
  number = ann.send(Server.taking_part.post(Wording { title: "Use tabs", body: words }))
  ann.send(Server.taking_part.comment(number, words))
  ann.open_tab("/proposals/{number}")
}

const code_in_a_list = """
  - Change it to:
    ```python
    import math

    if a:
        c = a**2 + b**2
    ```
  - Then release.
  """

test "code that's indented under a list item is shown as code" with scenarios, test_tabs {
  play(() => {
    tab = page_with(code_in_a_list)
    expect tab.texts(css(".prose > ul"))
      == ["Change it to:", "Then release.", "Change it to:", "Then release."]
    expect tab.count(css(".prose strong")) == 0
    expect not tab.texts(css(".prose")).any(it => it.contains("`"))
    for place in [".wording", ".said"] {
      tab.set_clipboard("")
      tab.click(css("{place} .prose > ul + * button"))
      expect tab.copied() == "import math\n\nif a:\n    c = a**2 + b**2"
    }
  })
}

test "a line that starts with a command in three backticks opens no block"
    with scenarios, test_tabs {
  play(() => {
    tab = page_with("```make release``` takes two people.\n\n## Why")
    expect tab.texts(css(".wording p")) == ["make release takes two people."]
    expect tab.texts(css(".wording h3")) == ["Why"]
  })
}
