// A button that opens and closes what's below it. That's only drawn, and so only fetched, while
// it's open.
pub view Disclosure(label: Str, children: view()) {
  var is_shown = false

  <button class="link" aria-expanded={@is_shown} on.click={@is_shown = not @is_shown}>
    {label}
  </button>
  if @is_shown { children() }
}
