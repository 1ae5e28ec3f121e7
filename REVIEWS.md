# Reviews

## January 9, 2027, at f79b766

Two small bugs were found, and no wrong window, figure or suggested day. Today is Monday, January 11, 2027 in each case, unless it says otherwise.

### What was tried

All of it was on the built page, in Chromium.

- 420 generated plans of 2 to 6 steps, over all seven days of the week, with ranges, pins, ready dates and marks. Their windows, safe windows, figures, "Most pressing" and "Date to pin" agreed with a model written for this review. So did the forecasts of 102 renewals that were then added.
- Double clicks and a held Enter, odd counts, half-typed and impossible dates, correcting and undoing real dates, midnight, four time zones and languages, and a phone's screen.
- Odd names in the spreadsheet, and plan files that were repeated, cut short or inconsistent.
- Two tabs, full and unreadable storage, and killing the browser a second after a pin, which was kept.
- 80 steps with every pair wired. Opening that plan, or pinning in it, takes about 2 seconds.

### Bugs, worst first

**1. The Renew form doesn't follow another tab's edit of the original, and so promises a repair on numbers that she has replaced.**

- Input: Survey takes 10, is pinned on Sep 1, 2026, and is recorded as ready on Sep 11. Permit takes 0, has to be ready by Feb 26, and needs Survey at most 90 days old. Press "Renew Survey", and type nothing. In a second tab, edit Survey so that it takes 60. In the first, press "Add renewal".
- Right answer: the form's "Days it takes" becomes 60, and it says "The plan would still miss by 14 days", as the panel behind it does. README.md says that in an open form "the fields that you haven't changed follow another tab's edits", and that "A renewal starts with its original's range".
- What it did: the form kept 10, and said "That would repair the plan". It saved a renewal that takes 10, with no warning, and the top line said "Everything fits. Most pressing: Survey renewal, by Tue, Feb 16".
- It's the same if the second tab sets "At slowest" to 60 instead. The form said "a safe schedule would remain", and saved a renewal with no range, while the panel said "a safe schedule would miss by 14 days".

**2. The warning about unreadable plans calls an out-of-date copy of her own plan "the example".**

- Input: a plan, Oak Street, that an earlier version kept in `:local`. Open the page, and pin its step. Cut the end off the text that's saved in `:unsent`, and reload.
- Right answer: the example, as the warning says, or else a warning that this is an old copy which lacks her later changes.
- What it did: it showed Oak Street without its pin, offering "Jan 11 or later", under "The plans saved in this browser couldn't be read, so this is the example."

### For the owner to decide

Each of these was seen. They may be as you want them, but could hurt a user.

1. **Removing a renewal drops the office's rule that it took over.** In Harbor café, add the suggested renewal, and then press "Remove step". Nothing is asked, and the survey's 90-day limit goes with it. The top line says "Everything fits", and Alteration permit is offered Feb 22 to Mar 28, though the survey is stale after Feb 5. Should the wire go back to the original, or the page ask first?
2. **A ready date in the future can be recorded with one click, and the plan is then called safe.** Review takes 30, or 60 at slowest, and is pinned on Jan 4. Permit needs it, and has to be ready by Feb 15. A safe schedule misses by 18 days. Press Record in Review's details, where the date starts at Feb 3. With no warning, Permit is "Safe Feb 3 – Feb 15". Any "Still waiting" mark goes, and "Has it come?" is never asked.
3. **"Most pressing" can say "tomorrow" while another step is due today.** On Friday, Jan 22, Open house can only be on Jan 23, and Survey's window ends on Sunday, Jan 24. The top line says "Open house, by Sat, Jan 23 (tomorrow)". Only the list, which is hidden while a step is selected, says of Survey "Order it today."
4. **Acting on the suggested day can leave a filing only a weekend.** Survey takes 5. Permit waits 3 more, and has to be ready by Jan 24. The top line says "Survey, by Fri, Jan 15", and pinning that is forecast as "Everything would fit." Permit is then left Saturday and Sunday, Jan 23 and 24. The last day that leaves it a weekday is Jan 14.
5. **A conflict can show a pinned step on a date that isn't its pin.** Notice isn't pinned. Review needs it, is pinned on Nov 2, 2026, and is recorded as ready on Dec 2. Permit waits 60 more, and has to be ready by Jan 20. The trail puts Review on Jan 11, and Permit on Apr 11, beside "Review took 30 days, until Dec 2, 2026, and Permit waits 60 more", which comes to Jan 31. That's README.md's rule that shortfalls add up, but the page doesn't say so.
6. **A step that was removed by mistake is easily lost for good.** Delete removes an unpinned step and its wires at once, and looking at another plan empties Undo.
7. **A refused count can be saved as 0.** Edit Alder Street's Plan review, type "60 days" in "Days it takes", and click another kind. The field is emptied, and Save changes its 45 days to 0. A notice at the foot of the window does quote the text.

## January 9, 2027, a second review, at d730343

One bug was found, and no wrong window, figure or reason. This review looked where the first didn't. The code hasn't changed since, so the first one's bugs and points are still open. Today is Monday, January 11, 2027 in each case.

### What was tried

All of it was on the built page, in Chromium.

- 200 generated plans of 2 to 8 steps, read back and compared with a model written for this review. That covered the dates and counts in 207 conflicts, with their red cards and wire labels, and in 840 "Why" trails. It also covered the windows during 149 trials by pointer, and 87 spreadsheets.
- The keyboard: Enter on a tick box, dates typed a key at a time, and Undo once the focused button has gone.
- A double click and a double tap in "Has it come?", where the next step's question slides under the pointer. Only the first was answered.
- Sorting the table by a column that then goes, long and odd names, windows that run for years, dark mode, high contrast, and small windows.
- A browser that blocks storage, and one that's killed two seconds into its first visit, which kept its pin.
- 301 plans in one browser, with 80 steps in the open one. Trying or pinning a date took under a third of a second.

### Bugs, worst first

**1. Enter on "Still waiting" records that the step has come.**

- Input: Review takes 30, or 35 at slowest, and is pinned on Dec 1, 2026. Permit takes 0, waits 40 days after it, and has to be ready by Feb 15. Under "Has it come?", tab to "Still waiting" and press Enter.
- Right answer: either nothing happens, or Review is marked, as it is by Space: "Nothing fits. The plan misses by 5 days. Review is 6 days overdue." README.md says that only their own controls and keys can record a ready date, and she chose the opposite answer.
- What it did: it recorded Review as ready on Dec 31, 2026, and showed no notice. The question went, just as it does for a mark. The top line said "Everything fits", and Permit was "Safe Feb 9 – Feb 15", on a review that hasn't come.
- It happens after a click too. Give Permit a deadline of Mar 15 instead, click "Still waiting" in Review's details, and press Enter as if to confirm. The mark goes, Review is recorded as ready today, and "Review is 6 days overdue" becomes "Everything fits".

### For the owner to decide

Each of these was seen. They may be as you want them, but could hurt a user.

1. **A step that's pinned on a future day is never brought up again.** Notice and Hearing are events that take 0. Hearing comes 10 to 30 days after Notice, not before Feb 22, and by Mar 5. Pin Notice on Jan 25, where "Date to pin" starts. On Jan 25, neither the top line nor the to-do list says that Notice is due, and "Has it come?" is never asked. On Feb 24 the list says of Hearing "Start it today", whether or not the notice went out. Should a pin that's still to come stay on the list?
2. **Pinning the suggested day can use up all the other steps' leeway, and the forecast doesn't say so.** In Alder Street, Title report's "Date to pin" starts at Feb 22, with "Everything would fit." Pin it, and Neighbor notice goes from "Jan 11 – Feb 24" to "Jan 11 only". Three more steps are left one day each, and by tomorrow nothing fits. A trial shows this beforehand, but the form doesn't.
3. **A miss that's already history hides every window that's still to come.** Survey is pinned on Sep 1, 2026, was ready on Sep 11, and is good for 90 days. The office took it a day late, at a Hearing that's pinned on Dec 11. Permit waits 10 days after that, and is due on Jan 13. The page has no window or to-do list for Permit until she changes the office's rule or a real date. It offers "Renew Survey", which can't help a hearing that's over, and would miss by 41 days. Should she be able to accept a miss?
4. **With a high-contrast theme, the timeline has no bars.** With Chromium's forced colors on, Alder Street's windows and pins aren't drawn, though it still says "Drag along a bar". The dates beside them can be read.
5. **The copy of unreadable plans can't be reached once she goes on.** The warning says "A copy of them is kept if you go on", and it is. But dragging one card of the example ends the warning, and with it the only button that saves that copy.
6. **It's easy to be in the wrong plan.** Opening a backup gives a second plan of the same name, with nothing in the menu to tell them apart, and deleting one can't be undone. Reloading a tab shows the plan that another tab opened last. At a phone's width, the open plan's name can be cut to one letter.
7. **"Show all" doesn't show all of a long plan.** Tidy a chain of 30 steps in a window that's 1,400 pixels wide, and 6 cards are off the board. On a phone, so are 2 of 12, and it won't zoom out further.
