// Keeps the browser's address and history in step with the page. Going back in time wipes later
// events off the page, so each revisit is a step that the browser's Back button undoes.
import router
import ./address
import ./clock
import ./complaint { Complaint }
import ./focus
import ./network { Building }
import ./panels
import ./replay
import ./tracing { Traced }

// Pauses at a minute, and traces that building's reading there, or else none.
pub fn revisit(minute: Int, building: Building?) {
  add_step_and_show(minute, building.map(it => Traced { building: it }), panels.complaint)
  if building is not none { focus.enter_trace() }
}

pub fn revisit_complaint(minute: Int, taken: Complaint) {
  add_step_and_show(minute, none, taken)
  focus.enter_complaint()
}

// There's no step to add if the clock is at that minute already.
fn add_step_and_show(minute: Int, traced: Traced?, taken: Complaint?) {
  if minute != replay.now {
    write_address()
    router.step(address.of(clock.within_day(minute), traced, taken))
  }

  replay.pause_at(minute)
  panels.set(traced, taken)
}

fn write_address() {
  router.replace(address.of(replay.now, panels.traced, panels.complaint))
}

// The address names the moment that's paused, so that it can be reloaded or sent to someone.
task keep_address {
  run while not replay.is_playing
  restart on replay.now, panels.traced, panels.complaint

  // Browsers limit how often an address may change, so wait for a scrub to settle.
  await sleep(200ms)
  write_address()
}

task follow_back_and_forward {
  // Two steps of the history can have the same address.
  restart on router.url, router.arrival

  if router.arrival == :back_forward {
    replay.pause_at(address.read_minute())
    panels.set(address.read_trace(replay.played), address.read_complaint(replay.now))

    // This changes `arrival`, so the next Back or Forward is noticed too.
    write_address()
  }
}
