# Reviews

## 2027-01-08, after "Add up the time short of heat" (c9512a4)

**No bug was found.**

### What was tried

All of it was on the built page, in Chromium only.

- **The figures,** against a model written apart from the page: every line and every trace at all 1,440 minutes, and the spells and time short of heat of 3,105 complaints that start or end at the edge of a spell or a trip. None differed.
- **The same moment by another way:** 220 runs of 14 random clicks, keys, plays, Backs and Forwards, each compared with a reload of its address. None differed or logged an error.
- **Odd input:** 22 spellings of "Cold since", broken addresses, a `reading` that's silent or unplayed, shortcuts inside the fields and the help, a double click, and both ends of the day.
- **The layout,** from 320 to 1,440 pixels. Nothing scrolled sideways. From 390 up, the new line came into view by link, by button and by a call.
- **Five slips, planted in a copy,** which the claims of their files all let through. Two showed 100% wrongly, one doubled a trip's minutes in the total, one answered for the wrong building, and one left the trips out of the answer. README.md now says that those parts are only tested.

### For the owner to decide

Each of these follows the rules as they're written, but could make a rebate wrong. The first two can be seen on the invented day.

1. **Should a silent meter cost a tenant their rebate?** This is README.md's open question. At `?at=07:50&complaint=almshouses&since=06:00`, the answer says that the trip's water "was there 06:08–06:24", and the line says "None of that time can be judged." Observatory likewise gets none of 22:41–23:05. Ferry Hotel gets none of 14:50–15:35, though the van was called for on both sides of that silence.
2. **Should a complaint reach back before midnight?** At 00:30, "Cold since" 23:00 gets "23:00 hasn’t come yet.", and no total.

The rest need another day. Each was seen by changing the invented one in a test, with a complaint from the Library.

3. **Is it "good heat" when the plant runs cold without tripping?** With a steady boiler sending out 40° from 11:00, and the meter at 39.8°, a complaint at 13:00 since 12:00 gets "The meter showed no lack of heat." and "Good heat for 100% of the time."
4. **Should one bad reading give the landlord a whole trip to pay for?** With 70.0° at 20:35 alone, and sound readings after it, the call is held through the trip's water. The line has "Short of heat for 18 min, from its own fault", where 17 of those would otherwise be the trip's. The ticket does ask for this.
5. **Should you pay for a fault that a trip hides?** With the meter stuck at 49.5° from 22:00 the evening before, and a trip from 23:00 to 00:30, the first 59 minutes of the day are "from a trip", since no call carries over midnight. A silence does the same: stuck at 50.0° from 20:00, with no reading at 20:45, it has 20:46 put down to the trip.
6. **Should a meter that reads a little high cost a tenant a trip's minutes?** Reading 4.0° more through the evening's trip, and so as low as 53.9°, it gets no time short of heat, and "The other 17 min can’t be judged."

## 2027-01-08, a second review of the same code (6a92748)

**Three bugs were found, all in the controls.** No figure was wrong for the minute on the clock.

### Bugs, worst first

1. **Scrolling with a finger can move the clock, and so change a rebate's figures.**
   - Input: on a touch screen of 390 by 844, open `?at=10:00&complaint=hill_school&since=06:00`. Put a finger on the timeline's chart, 300 pixels from the window's left, and swipe straight up by 150 to scroll to the board.
   - Right answer: the page scrolls, and the clock stays at 10:00, as it does when the swipe starts on the board. He paused there, and hasn't dragged along the timeline.
   - What it did: the page scrolled, and the clock jumped to 18:55. "Good heat for 21% of the time." became "Good heat for 75% of the time." The address was overwritten, with no step for Back to return to. From 60 pixels in, the clock went to 03:06, and the answer to "06:00 hasn’t come yet." At 820 by 1,180 it's the same, and there the clock scrolls away with the page.
2. **A mouse can't drag the timeline's round handle by its middle or its lower half.**
   - Input: at 1,440 by 900, open `?at=07:00`. Press on the middle of the black dot at the playhead's foot, and drag 200 pixels to the right.
   - Right answer: the clock goes to 10:56, as it does from 2 pixels higher. The page says "drag to any minute", and that dot is the only thing that looks like a handle.
   - What it did: the clock stayed at 07:00. The lower 7 of the dot's 14 rows of pixels take no press. A finger does drag it.
3. **The keyboard's focus can't be seen on the van's line.**
   - Input: at 1,440 by 900 in light mode, open `?at=07:00`, and press Tab 18 times, which reaches Hill School.
   - Right answer: the line shows that it has the focus, as Ferry Hotel's did one press earlier, so that he knows what Enter will trace.
   - What it did: no focus ring could be seen anywhere. It's the same blue as the line.

### What was tried

The first review had the figures, so this one looked at the rest, and at how the page is handled. It was all in Chromium, whose touch screen, printer and high contrast were emulated.

- **The summary, the map, the pipes and "So far today",** at all 1,440 minutes. The first three agreed with the lines, and the list was always the whole day's, cut at that minute.
- **Every minute in 16 layouts,** from 320 to 1,920 pixels. No cell was cut short, no hours' labels overlapped, and nothing scrolled sideways. The board only shifted at 320, by 8 pixels.
- **Pointers and keys:** where a click lands on each line and on the map, a chart's labels, its silent part and its evening before, a double click on each of the 18 events, the slider's own keys, the menus, and typing while it plays.
- **Leaving the page and coming back,** Back with the help open, and playing at 20 min/s on a processor slowed six times, which kept within 5% of its pace.
- **Another day,** with a trip of one minute, two trips two minutes apart, and one that's still on at 23:59. Nothing was wrong in the five minutes that were read.

### For the owner to decide

The first review's six questions still stand.

1. **Should the address follow a complaint while the replay plays?** At `?at=10:00&complaint=hill_school&since=06:00`, press Play and change "Cold since" to 07:00. Until it's paused, the address still says 10:00 and 06:00, so a reload or a shared link gives the old complaint.
2. **Should Escape in "Cold since" throw the complaint away?** It closes it, Back has no step to return to, and "Take a complaint" starts again at Town Baths.
3. **Should a phone's panel hide the last lines for good?** README.md says that it lies over the window's foot. At 390 by 844 or 768 by 1,024, no scrolling brings Observatory or Fell View out from under a trace or a complaint, even their own.
4. **Should the shortcuts work after choosing a speed?** While that menu keeps the focus, P does nothing, and the left arrow changes the speed and not the minute.
5. **Will a complaint be printed, as for a rebate?** On Letter paper its panel is printed on both pages, over part of the board and the map, and the van's line is the faintest of all.
6. **Should it work in a system's high-contrast mode?** There "Water on its way" is empty, the playhead is gone, and the van's line has no color. The words and the map can still be read.
