# Reviews

## January 9, 2027, at f79b766

Two small bugs were found, and no wrong window, figure or suggested day. Today is Monday, January 11, 2027 in each case, unless it says otherwise.

### What was tried

All of it was on the built page, in Chromium.

- 420 generated plans of 2 to 6 steps, over all seven days of the week, with ranges, pins, ready dates and marks. Their windows, safe windows, figures, "Most pressing" and "Date to pin" agreed with a model written for this review. So did the forecasts of 102 renewals that were then added.
- Double clicks and a held Enter, odd counts, half-typed and impossible dates, correcting and undoing real dates, midnight, four time zones and languages, and a phone's screen.
- Odd names in the spreadsheet, and plan files that were repeated, cut short or inconsistent.
- Two tabs, full and unreadable storage, and killing the browser a second after a pin, which was kept.
- 80 steps with every pair wired. Opening that plan, or pinning in it, takes about 2 seconds.

### Bugs, worst first

**1. The Renew form doesn't follow another tab's edit of the original, and so promises a repair on numbers that she has replaced.**

- Input: Survey takes 10, is pinned on Sep 1, 2026, and is recorded as ready on Sep 11. Permit takes 0, has to be ready by Feb 26, and needs Survey at most 90 days old. Press "Renew Survey", and type nothing. In a second tab, edit Survey so that it takes 60. In the first, press "Add renewal".
- Right answer: the form's "Days it takes" becomes 60, and it says "The plan would still miss by 14 days", as the panel behind it does. README.md says that in an open form "the fields that you haven't changed follow another tab's edits", and that "A renewal starts with its original's range".
- What it did: the form kept 10, and said "That would repair the plan". It saved a renewal that takes 10, with no warning, and the top line said "Everything fits. Most pressing: Survey renewal, by Tue, Feb 16".
- It's the same if the second tab sets "At slowest" to 60 instead. The form said "a safe schedule would remain", and saved a renewal with no range, while the panel said "a safe schedule would miss by 14 days".

**2. The warning about unreadable plans calls an out-of-date copy of her own plan "the example".**

- Input: a plan, Oak Street, that an earlier version kept in `:local`. Open the page, and pin its step. Cut the end off the text that's saved in `:unsent`, and reload.
- Right answer: the example, as the warning says, or else a warning that this is an old copy which lacks her later changes.
- What it did: it showed Oak Street without its pin, offering "Jan 11 or later", under "The plans saved in this browser couldn't be read, so this is the example."

### For the owner to decide

Each of these was seen. They may be as you want them, but could hurt a user.

1. **Removing a renewal drops the office's rule that it took over.** In Harbor café, add the suggested renewal, and then press "Remove step". Nothing is asked, and the survey's 90-day limit goes with it. The top line says "Everything fits", and Alteration permit is offered Feb 22 to Mar 28, though the survey is stale after Feb 5. Should the wire go back to the original, or the page ask first?
2. **A ready date in the future can be recorded with one click, and the plan is then called safe.** Review takes 30, or 60 at slowest, and is pinned on Jan 4. Permit needs it, and has to be ready by Feb 15. A safe schedule misses by 18 days. Press Record in Review's details, where the date starts at Feb 3. With no warning, Permit is "Safe Feb 3 – Feb 15". Any "Still waiting" mark goes, and "Has it come?" is never asked.
3. **"Most pressing" can say "tomorrow" while another step is due today.** On Friday, Jan 22, Open house can only be on Jan 23, and Survey's window ends on Sunday, Jan 24. The top line says "Open house, by Sat, Jan 23 (tomorrow)". Only the list, which is hidden while a step is selected, says of Survey "Order it today."
4. **Acting on the suggested day can leave a filing only a weekend.** Survey takes 5. Permit waits 3 more, and has to be ready by Jan 24. The top line says "Survey, by Fri, Jan 15", and pinning that is forecast as "Everything would fit." Permit is then left Saturday and Sunday, Jan 23 and 24. The last day that leaves it a weekday is Jan 14.
5. **A conflict can show a pinned step on a date that isn't its pin.** Notice isn't pinned. Review needs it, is pinned on Nov 2, 2026, and is recorded as ready on Dec 2. Permit waits 60 more, and has to be ready by Jan 20. The trail puts Review on Jan 11, and Permit on Apr 11, beside "Review took 30 days, until Dec 2, 2026, and Permit waits 60 more", which comes to Jan 31. That's README.md's rule that shortfalls add up, but the page doesn't say so.
6. **A step that was removed by mistake is easily lost for good.** Delete removes an unpinned step and its wires at once, and looking at another plan empties Undo.
7. **A refused count can be saved as 0.** Edit Alder Street's Plan review, type "60 days" in "Days it takes", and click another kind. The field is emptied, and Save changes its 45 days to 0. A notice at the foot of the window does quote the text.
