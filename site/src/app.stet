import ./board_view { BoardTable }
import ./clock
import ./controls_view { Controls }
import ./replay
import ./timeline_view { Timeline }
import ./words { degrees }

view Page() {
  <main>
    <header class="masthead">
      <hgroup>
        <h1>"Heat arrivals"</h1>
        <p>
          "Eldwick district heating, in January. It’s {degrees(replay.played.latest().outdoors)}C outdoors."
        </p>
      </hgroup>
      <Controls/>
      <p class="clock" role="timer">{clock.text(replay.now)}</p>
    </header>
    <Timeline log={replay.played} on.grab={replay.pause()} on.scrub={replay.go_to(value)}/>
    <BoardTable board={replay.arrivals}/>
  </main>
}
