// An issue as a flatplan, with a leaf for each page and a column for each genre.
import ../rules/dates { month_text }
import ../rules/pieces { Genre, Piece, PieceId }
import ../rules/projection { Lineup }
import ../store
import ../words
import ./links { Byline, PieceLink, PinMark }
import ./pin_dialog { PinButton }

// `children` are the issue's buttons.
pub view IssueCard(lineup: Lineup, children: view(), on.pin: PieceId) {
  <article class="card issue" id="issue-{lineup.number}">
    <header class="row">
      <h2>"No. {lineup.number}"</h2>
      <span class="month">{month_text(lineup.issue.month)}</span>
      <bdi class="theme">{lineup.issue.theme}</bdi>
      <div class="row end">children()</div>
    </header>
    <div class="genres">
      for genre in Genre.all {
        <GenrePages lineup={lineup} genre={genre} on.pin={on.pin(value)}/>
      }
    </div>
  </article>
}

view GenrePages(lineup: Lineup, genre: Genre, on.pin: PieceId) {
  pieces = lineup.pieces.filter(piece => piece.genre == genre)
  (used, allowed) = (lineup.pages_used(genre), lineup.issue.allowance.pages_for(genre))

  <div class="genre genre-{genre.name}">
    <h3>{genre.label} " " <small>"{used} of {words.pages(allowed)}"</small></h3>
    <div class="leaves" aria-hidden="true">
      for piece in pieces {
        for page in 0..piece.pages {
          <i class="leaf set" class.opening={page == 0} data-tip={piece.title}></i>
        }
      }
      for _ in used..allowed { <i class="leaf"></i> }
    </div>
    for piece in pieces { <Item piece={piece} on.pin={on.pin(value)}/> }
  </div>
}

view Item(piece: Piece, on.pin: PieceId) {
  <div class="item">
    <PieceLink piece={piece}/>
    <small class="muted">
      <Byline piece={piece}/> " · " <span class="length">{words.pages(piece.pages)}</span>
    </small>
    if piece.promised_by() is some(month) and store.outlook.find(piece.id) is some(prospect) {
      if prospect.threatens(month) {
        <small class="promise danger">"Late: promised by {words.short_month(month)}"</small>
      } else {
        <small class="promise kept">"Promised by {words.short_month(month)}"</small>
      }
    }
    <PinMark piece={piece}/>
    if piece.status is :accepted(_) { <PinButton piece={piece} on.pin={on.pin(value)}/> }
  </div>
}
