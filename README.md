# Heat Arrivals Board

An invented winter day on a district heating network, replayed as an arrivals board. Each of sixteen buildings has a line that says when its present water left the plant, how warm it should be and how warm it is. A boiler trip runs down the board as a row of expected arrivals. A building that's cold for a reason of its own turns blue, and that's where the van goes.

It's a web page with no server, written in Stet. Stet's pages are experimental, and this one has only been tried in Chromium.

    stet run --watch    # serves the page, with Node 22.15 or later
    stet test           # runs the tests, a few of which need Chromium
    stet prove          # proves the claims
    stet release        # writes the site to site/dist

## Using it

- **Play, pause, or drag along the timeline.** The page opens at 05:30, with a trip on its way and the morning rush to come. A tenant calls at seven, and there's more in the afternoon and evening.
- **Choose a line, or a building on the map,** to trace its reading back to the plant. Click the trace's chart for an earlier reading, or one of its stops to go to that minute.
- **Choose an event under "So far today"** to go back to it. The browser's Back button returns.
- **Share a moment** by its address, such as `?at=07:00&trace=heron_court`.
- **Press ?** for help and the keyboard's shortcuts.

## What was invented

- Each pipe takes a fixed share of the plant's flow. Water moves in order without mixing, and cools with its time on the way. The day's readings come from that same model, plus faults and a little meter error, so the board fits better than it would on a real network.
- A forecast assumes that the present flow will hold. It knows nothing of the usual morning rush, and gives no end for a trip until the boiler is steady again.
- The van goes where a reading is more than 3.0°C below what it should be.
- Meters report every minute, and one that misses a minute is silent. That holds even if it was cold when last heard from. The headline gives no all-clear while any meter is silent.
- Scrubbing, stepping, tracing and opening the help all pause the replay.

## The rules, and how they're kept

The proofs are about the functions that work out the board, for any day's log, and for calls that return. All that's drawn or put into words from their answers is only tested.

| Rule | Proved | Only tested |
|-|-|-|
| A moment looks identical however it's reached. | The log for a minute is the same whether or not it was cut from a later one. | The page shows the same after playing, racing, stepping, scrubbing back or opening a link. |
| Predictions use only what has been played. | Two days that agree up to a minute give identical logs for it, so nothing worked out from one can depend on what comes later. | The views are given only that log. The whole day is private to replay.stet. |
| A silent meter shows its last reading's age, and is never judged. | A meter has a verdict just when it sent a reading in that minute. Otherwise it has the day's latest reading, if any. Falling silent is never noted as a fault or a recovery. | The age that's shown, and the wording. |
| A building that's cold by itself stands out. | The van's list has every building whose fresh reading is over 3.0° short, and no other. It's never sent for a reading as warm as the water was on leaving, given a plant at 5° or more. A trip is never blamed for water that left while the boiler was steady. | How much the water cools. It's only proved to end between the ground's temperature and the plant's. |
| A reading traces back to its departure. | The departure is the last minute whose water has been pumped that far. A trace uses a reading that the meter really sent, and its stops fall between departure and arrival. | The route, and the time and temperature at each stop. |
| A trip travels down the board, and draws nearer as the flow rises. | Every trip in the log is found. It's due, here or passed in agreement with when the line's water left. It never reaches a far building before a nearer one. A forecast draws nearer only when the flow rises, slips only when it falls, and is exact while it holds. | That this morning's forecasts do draw nearer, the struck-out first forecast, and which of two trips a line shows. |

Departures are also tested against a pipe that's filled a thousand liters at a time. The van's calls are tested against the day's real faults, for every building and minute.

## The code

It's all in site/src, with the styles in site/.

- **The rules** have no vars or views: `clock`, `network`, `log`, `water`, `meters`, `trips`, `board`, `advice`, `tracing` and `diary`, with `words` and `chart` to help show them.
- **The day** is made up in `winter_day`.
- **The state** is in `replay`: the minute, the speed, whether it's playing and what's traced.
- **The views** are `app`, `keys` and the files that end in `_view`.

The page uses Stet's look, data_table, dialog, shortcuts and icons. The table doesn't sort, since its order by distance is what makes a trip run down it. These parts were left out:

- dialog's Sheet for the trace, because it's modal, and the replay has to stay usable beside a trace.
- relative_time, because it goes by the real clock and not the replay's.
- tree_view and zoomable for the network, because the map shows water along the pipes and fits whole.
- panes, because the board's columns need a set width, and tooltips, because the help says the same on a touch screen too.
