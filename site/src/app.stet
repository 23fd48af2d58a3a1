import ./state/hand
import ./views/announcer { Announcer }
import ./views/tally { Tally }
import ./views/room { Room }

view Page() {
  <div class="page dark" on.keydown.escape={hand.cancel()}>
    <header>
      <h1>"Pass the Salt"</h1>
      <p>"Bend the table, take aim, and visit every guest alike."</p>
    </header>
    <main>
      <div class="stage"><Room/></div>
      <Announcer/>
    </main>
    <aside><Tally/></aside>
  </div>
}
