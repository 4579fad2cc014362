// Shows what people have written.
import extra/code_view
import ./formatting { Piece, pieces_of }

pub view Prose(text: Str) {
  <div class="prose">
    for position, block in formatting.blocks_of(text) key position {
      match block {
        // The screen's own headings are above these.
        :heading(1..=2, words) => <h3><Inline pieces={pieces_of(words)}/></h3>
        :heading(_, words) => <h4><Inline pieces={pieces_of(words)}/></h4>
        :paragraph(words) => <p><Inline pieces={pieces_of(words)}/></p>
        :plain(words) => <p>{words}</p>
        :bullets(items) => <ul>
          for index, item in items key index { <li><Inline pieces={pieces_of(item)}/></li> }
        </ul>
        :code(language, source) => <code_view.Code
          text={source}
          language={language}
          title={language}
          line_numbers={false}
        />
      }
    }
  </div>
}

view Inline(pieces: List<Piece>) {
  for position, piece in pieces key position {
    match piece {
      :words(words) => "{words}"
      :code(source) => <code>{source}</code>
      :link(address) => <a href={safe_href(address)} rel="noreferrer">{address}</a>
      :bold(inner) => <strong><Inline pieces={inner}/></strong>
      :labeled_link(label, address) => <a
        href={safe_href(address)}
        title={address}
        rel="noreferrer"
      >
        <Inline pieces={label}/>
      </a>
    }
  }
}
