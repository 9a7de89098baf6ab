# Heat Arrivals Board

Hot water can take hours to cross a district heating network, so a building that's cold now may be getting what the boiler sent out long ago. This page helps an operator tell that from a fault in the building, which needs the repair van. It replays an invented winter day as an arrivals board, where each of sixteen buildings has a line that says when its water left the plant, how warm it should be and how warm it is. When a tenant rings, it answers their complaint, and adds up their time short of heat for a rebate.

## Using it

The page is written in Stet, and has no server. To serve it, with Node 22.15 or later, run this from the project's top:

    stet run

1. Open <http://127.0.0.1:8080/?at=07:00>. Hill School's line is blue, and the headline says:

   > Send the van to Hill School.

   Heron Court is colder, but it has the cool water from a boiler *trip*, a time when the boiler was out or recovering.

2. Click Hill School's line to *trace* its reading back to the plant. The trace says:

   > This water left the plant at 05:39, at 86.3°. After 1 h 21 min in the pipes, it should have arrived at 83.6°. It’s 14.3° colder than that. Send the van.

3. Press **Take a complaint**. It opens on Hill School, cold since 06:00, with an answer for the tenant and a total for the rebate:

   > A job for the van, called for since 06:09. Water from the 04:45 trip, about 50.1° at its coldest, was there 06:33–06:46.
   >
   > Short of heat for 52 min, from its own fault. Good heat for 14% of the time.

   Below those are its *spells*, the stretches in which the building had one status.

From there, you can do any of these:

- Press Play, or drag along the timeline by its chart or any part of its dot. Without `?at=`, the page opens at 05:30, with a trip on its way.
- Choose a building on the map to trace it, or a spell to trace its coldest reading. Click a trace's chart for an earlier reading, or one of its stops to go to that minute.
- Choose an event under "So far today" to go back to it. A tenant's phone call opens its complaint, and the browser's Back button returns.
- Press Tab to go down the lines, Enter to trace one, and ? for the help and the other keys.

## Rules and limits

### The day and the clock

- **A moment looks the same however it's reached,** and nothing on the page uses a minute that hasn't been played.
- **The flow model is simple.** Each pipe takes a fixed share of the plant's flow, and water moves in order without mixing, cooling as it goes. The day's readings come from that same model, plus faults and a little meter error, so the board fits better than it would on a real network.
- **A forecast assumes that the present flow will hold.** It knows nothing of the morning rush, and gives no end for a trip until the boiler is steady again.
- **A line has a trip "Here" just when its own water left in one.** Otherwise the next trip is due, or else the latest has passed. A time that's struck out is the first forecast, from the flow when the boiler tripped.
- **"So far today" lists events with the latest first.** It has trips, phone calls, silences and calls for the van, including a meter that's silent or short at 00:00.
- **Scrubbing, stepping, tracing, taking a complaint and opening the help all pause the replay.** A hidden tab holds its place.
- **The address names the moment, but only while the replay is paused.** Examples are `?at=07:00&trace=heron_court` and `?at=10:00&complaint=hill_school&since=06:00`. A spell's trace adds `&trace=hill_school&reading=06:42`, and a `reading` that wasn't sent or hasn't been played is ignored.

### Readings and the van

- **A reading is judged against the water that the plant sent.** It's *short* if it's over 3.0° below what that should give, and "Reads high" if it's over 3.0° above. So when the plant runs cold without tripping, a building is still "As expected", which counts as good heat.
- **A short reading calls for the van, and the call outlasts a trip.** It's *held* while the meter reports and its water left in a trip, whatever it reads. It ends once steady water no longer reads short, so a repair made during a trip shows only after it.
- **No reading from before 00:00 is judged or traced,** since its water may have left before the log begins. So no call carries over midnight, and a fault that a trip hides then isn't called for until it reads short again. The invented day has no such trip.

### Meters that are silent or read high

- **A meter that misses a minute is silent, and is never judged,** even if it was cold when last heard from. So a silence ends a call for the van.
- **Its line shows its last reading on record, and that reading's age,** even from the evening before. "Silent all day" means that there's none. A meter that's silent at 00:00 "was already silent" if it missed 23:59 too.
- **A last reading that's today's, and was short in its own minute, is recalled.** While the silence lasts, the summary and a complaint's answer say when and by how much. The line, map, trace and headline ignore it.
- **The all-clear is given just when every meter reports, none reads high, and the van is wanted nowhere.** The summary names each meter that reads high, in the board's order, before the silent ones.
- **Minutes that were silent or read high are neither short nor good,** even in a trip's water. A complaint's total then ends like "Good heat for at least 62% of the time. The other 45 min can't be judged." That gives no share if no minute was good, and with only such minutes it's "None of that time can be judged."

### Traces

- **A line's trace is of its latest reading today, and stops at each building that the water passed.** Meters read once a minute, so water can go by unread, and that stop says "between readings".
- **Both halves of its chart have the same scale,** from 35° to 90°, which stretches to take in anything outside that.
- **A spell's trace is history.** It says what the status was then, and gives no orders about the van. It leaves the clock alone, and moving the clock closes it. Its stops and chart work as any trace's do.
- **Any trace takes a complaint's place until it's closed.** Escape closes the trace first and then the complaint, even from its fields.

### Complaints

- **A complaint runs from "Cold since" through the clock's minute, and follows the clock.** Each press of the button starts a new one, on the traced building or else Town Baths, since an hour ago but not before 00:00.
- **"Cold since" is written as 06:00 or 6:00, and is always today's.** A time that's unreadable, or hasn't come yet, gets a sentence that says so, and no answer, total or spells.
- **Its spells are the longest runs of one status, earliest first.** The statuses are "As expected", "Cool from trip", "Van called for" (held calls too), "Reads high", "Silent" and "Silent, in a trip's water". Each spell ends at the next one's first minute, or "now". Unless it's silent, it has its coldest reading, the earliest on a tie.
- **Its answer tells of each of these that applies, in this order,** with their real times, even before "Cold since".
  1. A call for the van stands. If it's held, the trip may be hiding the fault.
  2. A call stood in some of those minutes, and has ended.
  3. A trip's water was there in some of those minutes, or is due. Its figure is the trip's coldest departure, the earliest on a tie, cooled for its real or forecast journey, and is the coldest "so far" until the boiler is steady. A trip that went by between two minutes is left out once it has passed.
  4. The meter read high.
  5. The meter was silent for some or all of that time.
  6. The meter showed no lack of heat, which is said just when every minute was "As expected".
- **Its total counts each minute by its status.** "Van called for" is the building's own fault, even in a trip's water, and even if one bad reading began the call. "Cool from trip" is the trip's, even if it hid a real fault. "As expected" is good heat, and its share of all the minutes is rounded down. Water that's still due counts for nothing. With both causes, the total begins like "Short of heat for 3 h 31 min: 3 h 10 min from its own fault, and 21 min from a trip."
- **The day's callers get the same answer, as of the minute they rang.** Almshouses was cold since 06:00, and any other since an hour before.

### Screens and paper

A *panel* is a trace or a complaint, and opening one brings it into view.

- **From 800 pixels up, each line is one row, and a panel covers nothing.** It goes below the board, or from 1,000 pixels beside it, where it takes the room of "Water on its way" up to 1,256.
- **Under 800 pixels, a panel lies over the foot of the window.** The page is then longer, so that every line can be scrolled clear of it.
- **On paper, a panel is printed once, and covers nothing.** It goes after the board, or beside it on wide paper, and stays on one sheet if it fits. The van's line is in full ink inside a blue frame, but the pipes and the playhead print only with backgrounds on.
- **A swipe that scrolls does only that,** even from the timeline, and so does a touch that stops the page coasting. A finger pauses and moves the clock once it has tapped the timeline, or gone plainly along it.
- **A line that has the focus shows a ring, and is scrolled clear of a panel.** On the van's line the ring is in the page's color, inside the blue. A menu that has the focus keeps its own keys.
- **A system's high-contrast mode loses the pipes, the playhead and the van's color.**
- **The page has only been tried in Chromium,** and Stet's pages are experimental.

## What's proved, and what's only tested

The proofs cover how the figures are worked out, for any day's log. Handing them the right log, building and time is only tested, and so is all drawing and wording. Where a sentence is quoted below, what's proved is when it's chosen, and not that it reaches the screen. Nor is it proved that the page never stops with an error: indexes, overflow, `require` lines and ranges that the compiler can't prove are checked at run time.

| | Proved | Only tested |
|-|-|-|
| **Same moment** | A minute's log is the same whether or not it was cut from a later one. | The whole document is the same after playing, scrubbing or a link. Other ways are compared at a few times of day. |
| **No look ahead** | Two days that agree up to a minute give identical logs for it. | The replay gives out just the part that has been played. |
| **Silent meters** | A meter has a verdict just when it sent a reading that minute. Otherwise it has its last reading, and no call for the van. Which last readings count as short is proved too. | The age is shown, and a short last reading is passed on. |
| **The van** | It's called for just as the rules above say, and a trip is never blamed for steady water. No call begins on a reading as warm as its water left, given a plant at 5° or more. | The building's line and dot are the only blue ones, and the calls match the invented day's faults. |
| **The headline** | It begins "Send the van" just when there's a call. "No building needs the van." follows its rule, and then every building reads within 3.0°. | It names the right buildings. |
| **Traces** | Departures and cooling follow the model. A trace is of today's latest reading, with the line's verdict. It stops at each building upstream when the water got there, and today's readings on the way are of that water. | The story and the chart are right. |
| **Trips** | Each line has the right trip and times, and the pipes are cool just where water left in one. A trip never reaches a far building first. A forecast draws nearer only if the flow rises, and slips only if it falls. | This morning's forecasts do draw nearer. The cool water and the hours' marks are drawn in the right places. |
| **Events** | Each happened in its minute, and they're in order. Every start and end of a trip is listed, with today's phone calls, and each minute in which a silence or a call for the van began or ended. A silent meter is never listed as faulty or mended. | Nothing is listed twice, and callers are answered as of their own minute. |
| **Spells** | Each minute is in exactly one, with the status that its line had then. Neighbors differ, and each has the right coldest reading. | "Cold since" is read correctly, and a spell's trace is right. |
| **The answer** | It finds just the right calls and trips. It has "The meter showed no lack of heat." just when every minute was "As expected", so never if one was cold, high or silent. | It tells of all that was found, in order, with a trip's times and figure. |
| **The total** | Each of the complaint's minutes is counted once, under its status, and no other is. The share is rounded down, and "Good heat for 100% of the time." is chosen just when every minute was good. | The line is written from those counts, with the right sum, causes and share. |
| **Layout and handling** | Nothing is proved. | The rules for screens, paper, the focus and scrolling hold at sample sizes, and the replay keeps its pace. Touch is emulated, and paper is a PDF. |

Answers, spells and totals are also compared with a slow model on made-up nights, and departures with a pipe that's filled a thousand liters at a time. The compiler refuses any use of random numbers, the real time, storage or HTTP by the page's own code, and any reading of the day outside replay.stet.

## The code

    stet run --watch       # serves the page, and follows your edits
    stet test              # runs the tests, a few of which need Chromium
    stet test --scripts    # also checks the built site, with Node and Chromium
    slow/every_minute.sh   # compares all 1,440 minutes, where the scripts take every fifth
    stet prove             # proves the claims
    stet release           # writes the site to site/dist

The modules are in site/src. Where a type or a function is named for a call, that's a call for the van, unless it says "phone call".

- **The rules** have no vars or views. They are `clock`, `network`, `log`, `water`, `meters`, `trips`, `board`, `advice`, `tracing`, `spells`, `answer`, `tally`, `complaint` and `diary`, with `words` and `chart` to help show them. A spec function that looks like some code is kept apart on purpose, since it checks that code.
- **The day** is made up in `winter_day`. It reaches `replay` through the port `Day`, so a test can put another in its place.
- **The state** is in `replay`, which has the clock, and `panels`, which has what's open. `history` keeps the browser in step with both, `address` reads and writes the address, `focus` moves the focus, and `keys` has the shortcuts.
- **The views** are `app` and the files that end in `_view`.
- **The styles** are in site/, and style.css gives their order. All that depends on the window's width is in widths.css, and paper's rules are in paper.css.
- **The tests** are named for their module, or else for their subject, as `held_calls` and `layout` are. The slow model is `answer_model`. They take short logs from `samples`, made-up days from `days`, and helpers from `asking` and `reading_back`.
- **The scripts** in test/ drive Chromium themselves, since a page test can't read a color, a printout or the whole document. They share chromium.mjs, pixels.mjs, paper.mjs and moments.mjs.

The page uses Stet's look, data_table, dialog, shortcuts and icons. The table doesn't sort, since its order by distance is what makes a trip run down it. These parts were left out:

- data_table's Header can't be given its column's class, which the styles go by.
- dialog's Sheet is modal, and the replay has to stay usable beside a panel.
- data_table doesn't suit the spells, which are a list of buttons with no headings and nothing to sort.
- combobox isn't needed, since sixteen names fit in a plain select.
- relative_time goes by the real clock, and not the replay's.
- tree_view and zoomable don't suit the map, which shows water along the pipes and fits whole.
- panes would take away the set width that the board's columns need.
- tooltips would only repeat the help, which works on a touch screen too.
