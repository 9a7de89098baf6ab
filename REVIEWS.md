# Reviews

## 2027-01-08, after "Add up the time short of heat" (c9512a4)

**No bug was found.**

### What was tried

All of it was on the built page, in Chromium only.

- **The figures,** against a model written apart from the page: every line and every trace at all 1,440 minutes, and the spells and time short of heat of 3,105 complaints that start or end at the edge of a spell or a trip. None differed.
- **The same moment by another way:** 220 runs of 14 random clicks, keys, plays, Backs and Forwards, each compared with a reload of its address. None differed or logged an error.
- **Odd input:** 22 spellings of "Cold since", broken addresses, a `reading` that's silent or unplayed, shortcuts inside the fields and the help, a double click, and both ends of the day.
- **The layout,** from 320 to 1,440 pixels. Nothing scrolled sideways. From 390 up, the new line came into view by link, by button and by a call.
- **Five slips, planted in a copy,** which the claims of their files all let through. Two showed 100% wrongly, one doubled a trip's minutes in the total, one answered for the wrong building, and one left the trips out of the answer. README.md now says that those parts are only tested.

### For the owner to decide

Each of these follows the rules as they're written, but could make a rebate wrong. The first two can be seen on the invented day.

1. **Should a silent meter cost a tenant their rebate?** This is README.md's open question. At `?at=07:50&complaint=almshouses&since=06:00`, the answer says that the trip's water "was there 06:08–06:24", and the line says "None of that time can be judged." Observatory likewise gets none of 22:41–23:05. Ferry Hotel gets none of 14:50–15:35, though the van was called for on both sides of that silence.
2. **Should a complaint reach back before midnight?** At 00:30, "Cold since" 23:00 gets "23:00 hasn’t come yet.", and no total.

The rest need another day. Each was seen by changing the invented one in a test, with a complaint from the Library.

3. **Is it "good heat" when the plant runs cold without tripping?** With a steady boiler sending out 40° from 11:00, and the meter at 39.8°, a complaint at 13:00 since 12:00 gets "The meter showed no lack of heat." and "Good heat for 100% of the time."
4. **Should one bad reading give the landlord a whole trip to pay for?** With 70.0° at 20:35 alone, and sound readings after it, the call is held through the trip's water. The line has "Short of heat for 18 min, from its own fault", where 17 of those would otherwise be the trip's. The ticket does ask for this.
5. **Should you pay for a fault that a trip hides?** With the meter stuck at 49.5° from 22:00 the evening before, and a trip from 23:00 to 00:30, the first 59 minutes of the day are "from a trip", since no call carries over midnight. A silence does the same: stuck at 50.0° from 20:00, with no reading at 20:45, it has 20:46 put down to the trip.
6. **Should a meter that reads a little high cost a tenant a trip's minutes?** Reading 4.0° more through the evening's trip, and so as low as 53.9°, it gets no time short of heat, and "The other 17 min can’t be judged."
