// The day's events so far. Each one takes the replay back to its minute.
import ./clock
import ./complaint
import ./diary { Note }
import ./history
import ./log { Log }

pub view Diary(log: Log) {
  live notes = diary.notes(log)

  <section class="diary">
    <header><h2>"So far today"</h2></header>
    if @notes.is_empty() {
      <p class="story muted">"It has been a quiet night. Play on, or drag along the timeline."</p>
    }
    <ol>
      for i, note in @notes key @notes.size - i {
        <li class.call={note.happening is :phoned(_, _)}>
          <button class="plain" on.click={go_back_to(note)}>
            <b>"{clock.text(note.minute)} "</b>
            <span>
              {note.happening.sentence()}
              if note.happening is :phoned(_, answer) { <small>" {answer}"</small> }
            </span>
          </button>
        </li>
      }
    </ol>
  </section>
}

fn go_back_to(note: Note) {
  match note.happening {
    :phoned(call, _) =>
      history.revisit_complaint(note.minute, complaint.from_phone_call(call, note.minute))
    else => history.revisit(note.minute, note.happening.building())
  }
}
