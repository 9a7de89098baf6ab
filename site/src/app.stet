import ./advice
import ./board { Board }
import ./board_view { BoardTable }
import ./clock
import ./controls_view { Controls }
import ./replay
import ./timeline_view { Timeline }
import ./words { degrees }

view Page() {
  <main>
    <header class="masthead">
      <hgroup>
        <h1>"Heat arrivals"</h1>
        <p>
          "Eldwick district heating, in January. It’s {degrees(replay.played.latest().outdoors)}C outdoors."
        </p>
      </hgroup>
      <Controls/>
      <p class="clock" role="timer">{clock.text(replay.now)}</p>
    </header>
    <Timeline log={replay.played} on.grab={replay.pause()} on.scrub={replay.go_to(value)}/>
    <Advice board={replay.arrivals}/>
    <BoardTable board={replay.arrivals}/>
  </main>
}

view Advice(board: Board) {
  <div class="advice">
    <h2 aria-live="polite" class.cold={not advice.van_stops(board).is_empty()}>
      {advice.headline(board)}
    </h2>
    <p>{advice.details(board).join(" ")}</p>
  </div>
}
