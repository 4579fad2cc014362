// Correcting an entry in a discussion, and reading what it said before.
import drafts
import editing { Draft }
import locale
import extra/data_table/pagination { Pagination }
import widgets/dialog
import ../../src/discussion
import ../../src/proposal { Remark }
import ../../src/taking_part
import ./prose { Prose }

pub view CorrectionDialog(number: Int, position: Int, on.saved, on.close) {
  live words = Server.discussion.words(number, position)

  if @words is some(words) {
    <dialog.Dialog aria-label="Correct your words" on.close={on.close()}>
      <CorrectionForm
        number={number}
        position={position}
        words={words}
        on.saved={on.saved()}
        on.cancel={on.close()}
      />
    </dialog.Dialog>
  }
}

view CorrectionForm(number: Int, position: Int, words: Remark, on.saved, on.cancel) {
  var draft = Draft.of(words)

  <form
    edits={edit @draft}
    key={position}
    on.submit={
      await Server.taking_part.correct(number, position, form)
      await on.saved()
    }
  >
    <hgroup>
      <h2>"Correct your words"</h2>
      <p>
        "You have 24 hours from when you first wrote them. Others can still read the earlier ones."
      </p>
    </hgroup>
    <div>
      <textarea
        class="tall"
        aria-label="Your words"
        value={edit @draft}
        required
        autofocus
      ></textarea>
    </div>
    <drafts.Autosave name="correction {position}"/>
    <footer>
      <button
        type="button"
        on.click={
          form.reset()
          on.cancel()
        }
      >
        "Cancel"
      </button>
      <button class="primary">"Save correction"</button>
    </footer>
  </form>
}

pub view EarlierWords(number: Int, position: Int) {
  var page = 1
  live earlier = Server.discussion.earlier_words(number, position, @page)

  if @earlier is some(earlier) {
    <div class="earlier stack">
      for version in earlier.versions {
        <div>
          <small class="muted">"Written {locale.date_time(version.at)}"</small>
          <Prose text={version.words}/>
        </div>
      }
      if earlier.page_count > 1 {
        <Pagination page={earlier.page} page_count={earlier.page_count} on.change={@page = value}/>
      }
    </div>
  }
}
