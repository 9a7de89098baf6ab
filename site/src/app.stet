import ./board_view { BoardTable }
import ./clock
import ./replay

view Page() {
  <main>
    <header class="masthead">
      <hgroup>
        <h1>"Heat arrivals"</h1><p>"Eldwick district heating, on a day in January"</p>
      </hgroup>
      <p class="clock" role="timer">{clock.text(replay.now)}</p>
    </header>
    <BoardTable board={replay.arrivals}/>
  </main>
}
