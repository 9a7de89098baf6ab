# Heat Arrivals Board

An invented winter day on a district heating network, replayed as an arrivals board. Each of sixteen buildings has a line that says when its present water left the plant, how warm it should be and how warm it is. A boiler trip runs down the board as a row of expected arrivals. A building that's cold for a reason of its own turns blue, and that's where the van goes. When a tenant rings, the operator takes a complaint, and gets an answer for the whole time that they've been cold, with the time short of heat added up for a rebate.

It's a web page with no server, written in Stet. Stet's pages are experimental, and this one has only been tried in Chromium.

    stet run --watch       # serves the page, with Node 22.15 or later
    stet test              # runs the tests, a few of which need Chromium
    stet test --scripts    # also checks the built site, with Node and Chromium
    slow/every_minute.sh   # compares every minute of the day, in about four minutes
    stet prove             # proves the claims
    stet release           # writes the site to site/dist

## What the board says, and when

- **A call for the van outlasts a trip.** A call begins on a fresh reading that's over 3.0° short. It stands while the meter reports and its water left in a trip, whatever it reads. Only a reading of steady water, or a silence, ends it. So a repair made during a trip shows only after it.
- **A call doesn't carry over from the evening before.** The board judges no reading before 00:00, since that water may have left before the log begins. So a building that was short at 23:59, and whose fault a trip hides at 00:00, isn't called for until it reads short again. The invented day has no such trip.
- **The all-clear is given just when every meter reports, none reads high, and the van is wanted nowhere.** The summary names each line that says "Reads high", in the board's order, before the silent meters.
- **A silent meter shows its last reading on record, and its age,** even from the evening before, though that one has no trace. "Silent all day" means that there's none on record. A meter that's silent at 00:00 "was already silent" if it missed 23:59 too.
- **A silent meter that was last heard cold is remembered.** If its last reading is today's, and was over 3.0° short in its own minute, the summary and a caller's answer say when and by how much. That's history and not a verdict, so the line, map, trace and headline ignore it.
- **From 800 pixels up, a trace covers nothing, and each line is one row.** The trace goes below the board, or from 1,000 pixels beside it, where "Water on its way" makes room for it up to 1,256. Choosing a line brings its trace into view. Under 800, it lies over the foot of the window, and while it's open the page is longer, so that every line can be scrolled clear of it.
- **On paper, a trace or a complaint is printed once, and covers nothing.** It goes after the board, or beside it on wide paper, and stays on one sheet if it fits. The van's line is in full ink inside a blue frame, so it doesn't need backgrounds. The pipes and the playhead do.
- **Both halves of a trace's chart have the same scale,** from 35° to 90°, which stretches to take in anything outside that.

## What a complaint says

- **It runs from "Cold since" through the clock's minute, and follows the clock.** It opens on the traced building or else Town Baths, since an hour ago but not before 00:00. Pressing the button again starts a new one. Its panel is placed as a trace is. A time is written as 06:00 or 6:00, and is always today's, so a complaint can't reach back before midnight. One that's unreadable, or hasn't come yet, gets a sentence that says so, and no answer, total or spells.
- **Its spells are the longest runs of one status,** earliest first: "As expected", "Cool from trip", "Van called for" (held calls too), "Reads high", "Silent" or "Silent, in a trip's water". Each ends at the next one's first minute, or "now". Unless it's silent, it has its coldest reading, the earliest on a tie.
- **Its answer has each of these that applies, in this order.** The times are the real ones, even before "Cold since".
  1. A call for the van that stands, and that the trip may be hiding the fault if it's held.
  2. Each ended call that stood in any of those minutes.
  3. Each trip whose water was there in any of those minutes, or is due. Its figure is the trip's coldest departure, the earliest on a tie, cooled for its real or forecast journey. Until the boiler is steady, that's the coldest "so far", and there's no clearing time. A trip whose water went by between two minutes is left out once it has passed.
  4. That the meter read high.
  5. That it was silent for some or all of that time, and if it's silent now, a short last reading.
  6. That it showed no lack of heat, just when every minute was "As expected".
- **A line between its answer and its spells adds up the time short of heat,** as in "Short of heat for 3 h 31 min: 3 h 10 min from its own fault, and 21 min from a trip. Good heat for 85% of the time." "Van called for" is the building's own fault, even in a trip's water, and "Cool from trip" is a trip's. Water that's still due counts for nothing. Good heat is "As expected", and its share of all the complaint's minutes is rounded down. A plant that runs cold without tripping counts as good heat.
- **A minute is the building's own fault just when the van was called for.** That's so even if one bad reading began the call, or a trip hid a real fault.
- **Minutes that were silent or read high are neither short nor good,** even in a trip's water. With any of those, the line ends like "Good heat for at least 62% of the time. The other 45 min can't be judged." It then gives no share if no minute was good, and with only those minutes it's "None of that time can be judged."
- **A spell's trace is history.** It's of the spell's coldest reading, says what its status was then, and gives no orders about the van. It leaves the clock alone, and moving the clock closes it. Its stops and its chart go to their own minutes, as any trace's do. Any trace takes the complaint's place until it's closed, and Escape closes the trace first.
- **The day's callers get the same answer, as of the minute they rang.** Almshouses was cold since 06:00, and any other since an hour before.

## Using it

- **Play, pause, or drag along the timeline,** by its chart or any part of its dot. The page opens at 05:30, with a trip on its way and the morning rush to come. A tenant calls at seven, and there's more in the afternoon and evening.
- **A swipe that scrolls does only that,** even from the timeline, and so does a touch that stops the page coasting. A finger pauses the replay and moves the clock once it has tapped the timeline, or gone plainly along it.
- **Choose a line, or a building on the map,** to trace its reading back to the plant. Click the trace's chart for an earlier reading, or one of its stops to go to that minute.
- **Take a complaint,** choose the building, and say since when it has been cold. The line under its answer has the figures for a rebate. Choose one of its spells to trace the coldest reading.
- **Choose an event under "So far today"** to go back to it. A call opens its complaint. The browser's Back button returns.
- **Share a moment** by its address, such as `?at=07:00&trace=heron_court` or `?at=10:00&complaint=hill_school&since=06:00`. A spell's trace adds `&trace=hill_school&reading=06:42`, and a `reading` that wasn't sent or hasn't been played is ignored. The address is kept up only while the replay is paused.
- **Tab goes down the lines,** and Enter traces the one with the ring. On the van's line the ring is in the page's color, inside the blue. A line that gets the focus is scrolled clear of a panel.
- **Press ?** for help and the keyboard's shortcuts. Escape closes a complaint from its fields too. A menu that has the focus keeps its own keys.
- **A system's high-contrast mode** loses the pipes, the playhead and the van's color.

## What was invented

- Each pipe takes a fixed share of the plant's flow. Water moves in order without mixing, and cools with its time on the way. The day's readings come from that same model, plus faults and a little meter error, so the board fits better than it would on a real network.
- Meters read once a minute, so water that left at a low flow can go by unread at a higher one. A trace then says "between readings" for that stop.
- A forecast assumes that the present flow will hold. It knows nothing of the usual morning rush, and gives no end for a trip until the boiler is steady again.
- Meters report every minute, and one that misses a minute is silent. That holds even if it was cold when last heard from. The headline gives no all-clear while any meter is silent.
- Scrubbing, stepping, tracing, taking a complaint and opening the help all pause the replay.

## The rules, and how they're kept

The proofs cover how the board, a trace, a complaint and the list of events are worked out, for any day's log. These limits apply to all of them:

- **What goes in and what's shown are only tested.** That means handing over the right log, building and time, and all the drawing and wording. Where a sentence is quoted as proved, the proof covers when it's chosen, and not that it reaches the screen.
- **A reading is judged against what it should be,** given the water that the plant sent. So if the plant ran cold without tripping, a building would still be "As expected", which counts as good heat.
- **The proofs don't promise that the page never stops with an error.** Where the compiler hasn't proved them, indexes, overflow, `require` lines and the limits on a flow or a minute are checked at run time.

**A moment looks identical however it's reached.**

- Proved: the log for a minute is the same whether or not it was cut from a later one.
- Refused by the compiler: any use of random numbers, today's date and time, storage or HTTP by the page's own code.
- Only tested: the whole document, apart from the Play button, is the same after playing or scrubbing at every fifth minute, and after opening a link at every hour. That's with the list of events, a trace and a complaint in turn. slow/every_minute.sh plays and scrubs to all 1,440. Stepping, changing speed, closing a trace and the Back button are compared at three times of day, and a spell's trace with its link at one.

**Predictions use only what has been played.**

- Proved: two days that agree up to a minute give identical logs for it, so nothing worked out from one can depend on what comes later.
- Refused by the compiler: reading the invented day from any module but replay.stet.
- Only tested: that replay.stet gives out just the part that has been played. At four minutes, the page is compared with one whose day goes on differently, and so are a trace, a complaint and a spell's trace.

**A silent meter shows its last reading's age, and is never judged.**

- Proved: a meter has a verdict just when it sent a reading in that minute. Otherwise it has the latest reading on record, if any, and is never called for. That reading counts as short just when it's today's, and was over 3.0° short in its own minute. The list of events never has a fault or a recovery in a minute when that meter was silent. The headline is "No building needs the van." just when every meter is reporting, none reads high and the van is wanted nowhere, and then every building's fresh reading is within 3.0° of what it should be.
- Only tested: the age that's shown, that the summary and the answer pass on a short last reading, and the other wording. Each state of a meter is read back from its line, the map, the summary, its trace and a caller's answer, on a day that's made to reach them all.

**A building that's cold by itself stands out.**

- Proved: the van's list has every building whose fresh reading is over 3.0° short, or that was called for a minute ago and now reads a trip's water, and no other. So only a short reading begins a call, and no reading of a trip's water ends one. The headline begins "Send the van" just when there is a call. What a reading should be follows the model's formula for cooling. No call begins on a reading as warm as the water was on leaving, given a plant at 5° or more. A trip is never blamed for water that left while the boiler was steady.
- Only tested: the names in the headline, what's said of a call that's held through a trip, and how it looks. In screenshots at a phone's width and a desk's, light and dark, that building's line and dot are the only blue ones, and every line's words have contrast. The van's calls are also compared with the day's real faults, for every building and minute.

**A reading traces back to its departure.**

- Proved: the departure is the last minute whose water has been pumped that far. A building has a trace just when its meter has sent a reading today. The trace is of the latest one, and has the same verdict as the line. It stops at each building upstream, in order, in the minute that the water got there, with that meter's reading from then, unless later water had already got there. So each of today's readings on the way traces back to the same departure.
- Only tested: the trace's story and chart. Departures are also compared with a pipe that's filled a thousand liters at a time.

**A trip travels down the board, and draws nearer as the flow rises.**

- Proved: a line has a trip here just when its own water left in one. Otherwise the next trip behind that water is due, or else the latest has passed, or else there has been none. Its times are that trip's at that building, and the first forecast uses the flow of the minute when the boiler tripped. The board has cool water in its pipes just where the water left in a trip. A trip never reaches a far building before a nearer one. A forecast draws nearer only when the flow rises, slips only when it falls, and is exact while it holds.
- Only tested: that this morning's forecasts do draw nearer, where the cool water is drawn, and the hours' marks.

**The list of events is true.**

- Proved: each event happened in its minute, and the latest comes first. The list has every start and end of a trip, every tenant's call today, and an event for each minute in which a meter fell silent or came back, or its call for the van began or ended. A meter that's silent or short at 00:00 is listed then.
- Only tested: the wording, the answers to callers, and that nothing is listed twice. What's said of a meter or to a caller is checked against the figures, in and out of a trip.

**Every minute of a complaint is in exactly one spell, which agrees with the building's line.**

- Proved: the spells run from "Cold since" through the clock's minute with no gap or overlap, and neighbors differ in status. Each minute of a spell has the status that the line had when the clock stood there, with "Send the van" as "Van called for", and a silence in a trip's water just when the line had a trip here. A spell has a reading just when it isn't silent, and that's its coldest, the earliest on a tie.
- Only tested: reading "Cold since", the statuses' labels, how spells are shown, and their traces. The invented day's spells are compared with the board for every building and minute.

**A caller is never told of no lack of heat if any minute was cold, high or silent.**

- Proved: the answer has the sentence "The meter showed no lack of heat." just when every spell is "As expected". Then every one of those minutes had a reading of steady water, within 3.0° of what it should be, and no call for the van. It finds each call for the van that stood in those minutes, with its real start and end, and each trip whose water was there or is due. It finds no others.
- Only tested: that the answer tells of each call and trip that was found, its other sentences and their order, a trip's times and figure, and that the day's callers are answered as of their own minute. Whole answers and their spells are compared with a slow model, on made-up nights.

**The time short of heat counts no minute twice, and none from outside the complaint.**

- Proved: each minute from "Cold since" through the clock's is counted once, and no other is. "Van called for" counts as the building's own fault, "Cool from trip" as a trip's, "As expected" as good heat, and the rest as not judged.
- Only tested: writing the line from those counts, including the total after "Short of heat for" and which cause is named with which figure. Whole lines are compared with the slow model, and the line is in view at 390, 800 and 1,440 pixels.

**A building that was short of heat for even a minute is never shown 100%.**

- Proved: the share is the good minutes' part of the whole, rounded down. It's 100, and the sentence "Good heat for 100% of the time." is chosen, just when every minute was good. So one minute that was short, silent or read high keeps the share under 100.
- Only tested: that the line ends with the sentence that was chosen, and that any other sentence prints the right share, and so never "at least 100%".

**A trace or a complaint covers nothing.** This is only tested: a trace at 07:00 and eight widths from 800 to 1,440 pixels, and a complaint of nine spells at three.

**No line is out of reach behind a trace or a complaint.** This is only tested: all sixteen are scrolled clear of four panels, in fourteen windows from 320 pixels wide.

**A printout has its trace or complaint once, and the van's line stands out.** This is only tested: seven panels are printed to PDF on five papers, with backgrounds off, and the words, their places and their colors are read back.

**The keyboard's focus shows on every line.** This is only tested: screenshots of all sixteen with and without it, at 390 and 1,440 pixels, light and dark.

**Scrolling never changes the minute, or what's open.** This is only tested, on Chromium's emulated touch screen and not a real one: straight and crooked swipes from the timeline, straight ones and the wheel from the other things that can be pressed, and a touch that stops the page coasting.

**The replay keeps its pace.** This is only tested: it plays at the chosen speed at 4 or 120 frames a second, and a hidden tab doesn't leap ahead.

## The code

It's all in site/src, with the styles in site/. The scripts in test/ drive Chromium themselves, since a page test can't read a color, a printout or the whole document.

- **The rules** have no vars or views: `clock`, `network`, `log`, `water`, `meters`, `trips`, `board`, `advice`, `tracing`, `spells`, `answer`, `tally`, `complaint` and `diary`, with `words` and `chart` to help show them.
- **The day** is made up in `winter_day`. It reaches the replay through the port `Day`, so a test can put another in its place.
- **The state** is in `replay`: the minute, the speed, whether it's playing, what's traced and the complaint that's open.
- **The views** are `app`, `keys` and the files that end in `_view`.

The page uses Stet's look, data_table, dialog, shortcuts and icons. The table doesn't sort, since its order by distance is what makes a trip run down it. These parts were left out:

- dialog's Sheet for a trace or a complaint, because it's modal, and the replay has to stay usable beside them.
- data_table for the spells, which are a list of buttons like the events and a trace's stops, with no headings and nothing to sort.
- combobox for a complaint's building, because sixteen names fit in a plain select.
- relative_time, because it goes by the real clock and not the replay's.
- tree_view and zoomable for the network, because the map shows water along the pipes and fits whole.
- panes, because the board's columns need a set width, and tooltips, because the help says the same on a touch screen too.
