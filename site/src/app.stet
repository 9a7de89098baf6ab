import ./advice
import ./board { Board }
import ./board_view { BoardTable }
import ./clock
import ./complaint_view { ComplaintPanel }
import ./controls_view { Controls }
import ./diary_view { Diary }
import ./help_view { Help }
import ./keys
import ./map_view { NetworkMap }
import ./meters
import ./panels
import ./replay
import ./timeline_view { Timeline }
import ./trace_view { TracePanel }
import ./winter_day { WinterDay }
import ./words { degrees }

with replay.Day = WinterDay {}

view Page() {
  <main on.keydown={keys.press(event)}>
    <header class="masthead">
      <hgroup>
        <h1>"Heat arrivals"</h1>
        <p>
          "Eldwick district heating, in January. It’s {degrees(replay.played.latest().outdoors)}C outdoors."
        </p>
      </hgroup>
      <div class="actions">
        <Controls/>
        <button id="take-complaint" on.click={panels.take_complaint()}>"Take a complaint"</button>
      </div>
      <p class="clock" role="timer">{clock.text(replay.now)}</p>
    </header>
    <Timeline log={replay.played} on.scrub={replay.pause_at(value)}/>
    <div class="desk">
      <section aria-label="Arrivals board">
        <Advice board={replay.arrivals}/>
        <BoardTable
          board={replay.arrivals}
          traced={panels.traced?.building}
          on.choose={panels.toggle_trace(value)}
        />
        <p class="footnote">
          <b>"Choose any line to trace its reading back to the plant. "</b>
          "Times that are due assume that the present flow will hold. The van goes where a fresh "
          "reading is more than {degrees(meters.tolerance)} below what it should be, and a trip "
          "doesn’t call it off."
        </p>
      </section>
      <aside>
        <NetworkMap
          board={replay.arrivals}
          traced={panels.traced?.building}
          on.choose={panels.toggle_trace(value)}
        />
        if panels.traced is some(traced) {
          <TracePanel log={replay.played} traced={traced} on.close={panels.close_trace()}/>
        } else if panels.complaint is some(taken) {
          <ComplaintPanel log={replay.played} taken={taken}/>
        } else {
          <Diary log={replay.played}/>
        }
      </aside>
    </div>
    <Help/>
  </main>
}

view Advice(board: Board) {
  <div class="advice">
    <h2 aria-live="polite" class.cold={not advice.van_stops(board).is_empty()}>
      {advice.headline(board)}
    </h2>
    <p>{advice.details(board).join(" ")}</p>
  </div>
}
