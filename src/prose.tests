// What people write, as the page shows it. site/src/formatting.tests has the finer points.
import test_tabs { BrowserTab, css }
import server/scenarios
import ./main { play }
import ./proposal { Wording }
import ./scenes { admitted }
import ./taking_part

// Ann posts these words, and also makes them a comment.
fn page_with(words: Str) -> BrowserTab {
  ann = admitted("Ann", "Acme")
  number = ann.send(Server.taking_part.post(Wording { title: "Use tabs", body: words }))
  ann.send(Server.taking_part.comment(number, words))
  ann.open_tab("/proposals/{number}")
}

const code_in_a_list = """
  - Change it to:
    ```python
    import math

    if a:
        c = a**2 + b**2
    ```
  - Then release.
  """

test "code that's indented under a list item is shown as code" with scenarios, test_tabs {
  play(() => {
    tab = page_with(code_in_a_list)
    expect tab.texts(css(".prose > ul"))
      == ["Change it to:", "Then release.", "Change it to:", "Then release."]
    expect tab.count(css(".prose strong")) == 0
    expect not tab.texts(css(".prose")).any(it => it.contains("`"))
    for place in [".wording", ".said"] {
      tab.set_clipboard("")
      tab.click(css("{place} .prose > ul + * button"))
      expect tab.copied() == "import math\n\nif a:\n    c = a**2 + b**2"
    }
  })
}

test "a line that starts with a command in three backticks opens no block"
    with scenarios, test_tabs {
  play(() => {
    tab = page_with("```make release``` takes two people.\n\n## Why")
    expect tab.texts(css(".wording p")) == ["make release takes two people."]
    expect tab.texts(css(".wording h3")) == ["Why"]
  })
}

test "a bare address is one link, without its sentence's punctuation" with scenarios, test_tabs {
  play(() => {
    archived = "https://web.archive.org/web/2020/https://example.org/policy"
    forwarded = "https://example.org/login?next=https://example.org/docs"
    (typed, address) = each(
      (archived, archived),
      (forwarded, forwarded),
      ("(see https://en.wikipedia.org/wiki/Go_(game)).", "https://en.wikipedia.org/wiki/Go_(game)"),
      ("'https://example.org/a'", "https://example.org/a"),
      ("“https://example.org/a”,", "https://example.org/a"),
      ("See http://example.org/old.", "http://example.org/old"),
    )
    tab = page_with(typed)
    expect tab.texts(css(".wording a")) == [address] and tab.texts(css(".wording p")) == [typed]
    expect tab.attribute(css(".wording a"), "href") == address
  })
}

test "what wouldn't be a link with a label isn't one without" with scenarios, test_tabs {
  play(() => {
    typed = each("ftp://example.org/a", "[x](http://a.example@b.example)", "https://a@b.example")
    tab = page_with(typed)
    expect tab.count(css(".wording a")) == 0 and tab.texts(css(".wording p")) == [typed]
  })
}
