// Shows what people have written.
import extra/code_view
import ./formatting

pub view Prose(text: Str) {
  <div class="prose">
    for position, block in formatting.blocks_of(text) key position {
      match block {
        :paragraph(words) => <p><Inline text={words}/></p>
        :plain(words) => <p>{words}</p>
        :bullets(items) => <ul>
          for index, item in items key index { <li><Inline text={item}/></li> }
        </ul>
        :code(language, source) => <code_view.Code
          text={source}
          language={language}
          title={language}
          line_numbers={false}
        />
      }
    }
  </div>
}

view Inline(text: Str) {
  for position, piece in formatting.pieces_of(text) key position {
    match piece {
      :words(words) => "{words}"
      :code(source) => <code>{source}</code>
      :link(address) => <a href={safe_href(address)} rel="noreferrer">{address}</a>
    }
  }
}
