// The pieces that have no promised date, in the order in which they get pages.
import extra/sortable { Sortable }
import ../rules/accepting
import ../rules/pieces { PieceId }
import ../store
import ../words
import ./links { Byline, PinMark }

pub view Queue() {
  live waiting = store.outlook.waiting()

  fn move(made: sortable.Move<PieceId>) {
    var moved = @waiting.map(piece => piece.id)
    made.apply(edit moved, id => id)
    order = moved
    store.change("Reordered the queue.", it => accepting.reorder(edit it, order))
  }

  <p class="muted">
    "Pinned and promised pieces get their pages first. Then each of these takes the first issue "
    "that's open to it. Drag one up to favor it. A pinned piece keeps its place here, for when it's "
    "unpinned."
  </p>
  if @waiting.is_empty() { <p class="empty">"No piece is waiting its turn."</p> }
  <Sortable
    items={@waiting}
    id={piece => piece.id}
    name={piece => piece.title}
    label="Queue"
    on.move={move(value)}
  >
    view row(piece) {
      <div class="queued genre-{piece.genre.name}">
        <div>
          <bdi class="title">{piece.title}</bdi>
          <small><b>{words.kind(piece)}</b> " by " <Byline piece={piece}/></small>
          <PinMark piece={piece}/>
        </div>
        <span class="slot">{store.outlook.find(piece.id).map(words.placement) else ""}</span>
      </div>
    }
  </Sortable>
}
