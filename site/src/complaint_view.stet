// The panel that takes a complaint, and shows its answer, its total and its spells.
import icons { Icon }
import ./clock
import ./complaint { Complaint }
import ./log { Log }
import ./network { Building }
import ./panels
import ./spells { Spell }
import ./tally { Tally }
import ./words { degrees }

pub view ComplaintPanel(log: Log, taken: Complaint) {
  live reply = taken.reply(log)

  <section id="complaint" class="panel complaint" aria-label="Complaint">
    <header>
      <h2 id="complaint-heading" tabindex="-1">"Complaint"</h2>
      <button
        class="ghost icon small"
        aria-label="Close the complaint"
        on.click={panels.close_complaint()}
      >
        <Icon name={icons.x}/>
      </button>
    </header>
    <div class="fields">
      <label>
        "Building"
        <select
          value={taken.building}
          on.change={panels.amend_complaint(Complaint { ..taken, building: value })}
        >
          for building in Building.all { <option value={building.name}>{building.title}</option> }
        </select>
      </label>
      <label>
        "Cold since"
        <input
          autocomplete="off"
          aria-describedby={if @reply is :answered(_) { none } else { "story" }}
          value={taken.since}
          on.input={panels.amend_complaint(Complaint { ..taken, since: value })}
        />
      </label>
    </div>
    <p id="story" class="story">{@reply.text()}</p>
    if @reply is :answered(answer) {
      <p class="tally">{Tally(answer.spells).text()}</p>
      <ol class="spells" aria-label="Spells">
        for spell in answer.spells {
          <li>
            if spell.coldest is some(reading) {
              <button
                id="spell-{reading.minute}"
                class="plain"
                on.click={panels.open_past_trace(taken.building, reading.minute)}
              >
                <SpellWords spell={spell} now={log.now()}/>
              </button>
            } else {
              <div><SpellWords spell={spell} now={log.now()}/></div>
            }
          </li>
        }
      </ol>
      if answer.spells.any(spell => spell.coldest is not none) {
        <p class="footnote">"Each reading is its spell’s coldest. Choose one to trace it."</p>
      }
    }
  </section>
}

view SpellWords(spell: Spell, now: Int) {
  end = if spell.end > now { "now" } else { clock.text(spell.end) }

  <b>"{clock.text(spell.start)}–{end} "</b>
  <span class.cold={spell.status == :van_called_for}>{words.spell_label(spell.status)}</span>
  if spell.coldest is some(reading) {
    <span>" {degrees(reading.temperature)}" <small>" at {clock.text(reading.minute)}"</small></span>
  }
}
