// Shows how full each planned issue is in each genre, and marks where a new piece would land.
import ../rules/forecast { newcomer_prospect }
import ../rules/pieces { Genre }
import ../rules/projection { Lineup }
import ../rules/prospects { Slot }
import ../store
import ../words

pub view WaitChart() {
  <div class="chart">
    <div class="lane">
      <div class="label"></div>
      for lineup in store.outlook.projection.lineups {
        <div class="issue">
          <b>"No. {lineup.number}"</b> " " <small>{words.short_month(lineup.issue.month)}</small>
        </div>
      }
    </div>
    for genre in Genre.all { <Lane genre={genre}/> }
  </div>
}

view Lane(genre: Genre) {
  live landing: Slot? = newcomer_prospect(store.outlook, genre).slot()

  <div class="lane genre-{genre.name}" role="group" aria-label={genre.label}>
    <div class="label">
      <small>"{genre.label}, {words.pages(genre.usual_pages)}"</small>
      <strong class="wait">
        if @landing is some(slot) { {words.wait(store.this_month, slot.month)} } else { "no room" }
      </strong>
    </div>
    for lineup in store.outlook.projection.lineups {
      <Gauge lineup={lineup} genre={genre} is_landing={@landing?.number == lineup.number}/>
    }
  </div>
}

view Gauge(lineup: Lineup, genre: Genre, is_landing: Bool) {
  (used, allowed) = (lineup.pages_used(genre), lineup.issue.allowance.pages_for(genre))

  <div class="issue" class.landing={is_landing}>
    <div class="gauge">
      if used > 0 {
        <span class="used" style.width="{used * 100 / allowed}%"></span>
      }
      if is_landing {
        <span class="new" style.width="{genre.usual_pages * 100 / allowed}%"></span>
      }
    </div>
    <small>
      "{used} of {allowed}" if is_landing { " · fits here" }
    </small>
  </div>
}
