// Correcting an entry in a discussion, and reading what it said before.
import locale
import extra/data_table/pagination { Pagination }
import ../../src/discussion
import ./prose { Prose }

pub view EarlierWords(number: Int, position: Int) {
  var is_shown = false

  <button class="link" aria-expanded={@is_shown} on.click={@is_shown = not @is_shown}>
    "Earlier words"
  </button>
  if @is_shown { <Versions number={number} position={position}/> }
}

view Versions(number: Int, position: Int) {
  var page = 1
  live earlier = Server.discussion.earlier_words(number, position, @page)

  if @earlier is some(earlier) {
    <div class="earlier stack">
      for version in earlier.versions {
        <div>
          <small class="muted">"Written {locale.date_time(version.at)}"</small>
          <Prose text={version.words}/>
        </div>
      }
      if earlier.page_count > 1 {
        <Pagination page={earlier.page} page_count={earlier.page_count} on.change={@page = value}/>
      }
    </div>
  }
}
