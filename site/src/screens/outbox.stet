// Every letter that's owed, ready to send.
import ../parts/letter { Letter }
import ../store
import ../words
import ./layout { Layout }

view Outbox() at "/letters" in Layout {
  <title>"Letters owed"</title>
  <header>
    <hgroup>
      <h1>"Letters owed"</h1>
      <p>"One for each fully decided packet. Once it's sent, a letter is kept with its packet."</p>
    </hgroup>
  </header>
  if store.letters_owed.is_empty() { <p class="empty">"Nobody is waiting for a letter."</p> }
  <div class="spread" tabindex="-1">
    for packet in store.letters_owed {
      <div class="stack">
        <hgroup>
          <h2>
            <a class="quiet" href="/packets/{Int(packet.id)}">
              <bdi>{store.name_of(packet.sender)}</bdi>
            </a>
          </h2>
          <p>
            "Waiting {words.days_between(packet.received_on, store.today)} · {words.tally(packet)}"
          </p>
        </hgroup>
        <Letter packet={packet}/>
      </div>
    }
  </div>
}
