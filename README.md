# Permits Before They Expire

A permit expediter can be too early as easily as too late, because surveys and approvals go stale. This page finds the window for ordering each document, so that all of them are valid when they're needed. It runs in the browser with no server, and keeps its plans there.

It's written in Stet, whose pages are experimental. It has only been tried in Chromium.

    stet run --watch    # serves it at http://127.0.0.1:8080
    stet test           # runs the tests, which need Node 22.15 and Chromium
    stet prove          # proves the claims
    stet release        # writes the site to site/dist

## Using it

1. **Draw the steps.** Double-click the board, or press Add step. Say how many days each one takes, with the office's quickest and slowest if it quotes a range, and give it a deadline if it has one.
2. **Wire them.** Drag from the dot on one card to a later one, and enter the office's minimum wait and maximum age.
3. **Read the windows.** Drag along a bar to try a date, and the other windows tighten. Select a step to see why it can't be sooner or later. With a range, each step also has a safe window, in green.
4. **Pin real dates** as things happen, and record the day that a document really came, or mark it "Still waiting".
5. **When nothing fits,** the conflicting chain turns red, and the page shows how many days it misses by. If a document goes stale in it, Renew adds a fresh copy, and says beforehand whether that repairs the plan. If the plan fits but no schedule is safe, the top line turns amber, and "Show why" opens those conflicts.

The menu at the top holds your plans and three examples, whose numbers are made up. A plan can be saved as a file, and its dates as a spreadsheet. Press `?` for the keys.

## How days are counted

- All days are whole calendar days. In waits, ages and windows, weekends and holidays count like any others.
- A step's date is the day that it's ordered, filed or started. It's expected to be **ready** a set number of days later, its "Days it takes". Windows count just that, and safe windows count its whole range.
- A wait and an age both count from the day that the earlier step is ready to the later step's date. Both ends are allowed, so a document that's good for 30 days can be used on the 30th.
- A deadline is for being ready, and "Not before" is for starting.
- **A step that isn't pinned can't be before today,** since it hasn't happened. So windows shrink as days pass, and a plan that's left alone can become impossible.
- Each window stands alone. Choosing a date in one may narrow the others.
- Any date can be pinned, even outside its window, because a real date is a fact. The form warns first.
- A plan has at most 80 steps, and dates that you enter run from 2000 to 2199. A count is a whole number of days from 0 to 3,650.
- **Text that isn't a count stays as you typed it** until you change it. Until then its field says so, and the form neither forecasts nor saves. A step's date that's half typed stops its form too, and a click on a kind takes you back to that date.

## A weekday to act on

Offices are shut on Saturdays and Sundays, so the page suggests a weekday, for every kind of step. **Holidays aren't allowed for.**

- "Most pressing" names the weekday. If a step's last day is at the weekend, it and the to-do list both count to the Friday before.
- "Date to pin" starts at the first day of the window, or at the Monday after if that's at the weekend. A date that you're trying takes its place, and in an impossible plan it starts at today.
- All three go by safe windows where there are any.
- **A window that's all weekend keeps its own days,** since the Friday would be too early or already past, and the Monday too late. "Most pressing" then names its Saturday or Sunday, and "Date to pin" starts at its first day. That goes for a safe window too, even if the ordinary one has a weekday.
- **The list goes by each step's last day to act,** the one that the top line would give for it, and "Most pressing" is its first step. So a step that closes on a Sunday and counts to Friday comes before one that can only be on that Saturday.
- Steps that tie are in the order that their windows really close, then open, and then as on the board. Those with no last day are at the end.
- "Too early" counts to the day that the window really opens. A weekend date can be tried, pinned or recorded, and pinning a weekday may leave another step only a weekend.

## Real dates

- **A pin or a recorded ready date changes only when you correct, clear, unpin or remove it,** or use Undo or Redo.
- A pinned step's ready date is either expected or recorded, and its details say which. Once it's recorded, waits, ages and the deadline count from it, and "Days it takes" is just the office's quote.
- A pin can be corrected without unpinning, and the recorded ready date stays. That has to be on the pinned day, or in the 3,650 days after it, and a change to either date that would break this is refused.
- Unpin clears both dates, and Undo brings both back.

## Removing a step

- **Removing a step asks first if it's pinned, or if another step needs it with a maximum age.** One question gives the dates that would go, and names each such step with its days. Any other step goes at once.
- A step takes its dates and all its wires with it, and Undo brings them back.
- A renewal is removed like any other step, so **its wires don't go back to its original.**

## Ranges and safe windows

- "At quickest" and "At slowest" give a step a **range**. A blank means the same as "Days it takes", so three equal counts aren't a range. Counts out of order are refused.
- A recorded ready date replaces the whole range, even if it's outside it. The plan still shows both windows.
- A schedule is **safe** if its dates, unchanged, meet every requirement however long each step takes within its range. So waits and deadlines count the slowest days, and maximum ages the quickest. A step's **safe window** is all the dates that it has in safe schedules.
- **Safe dates are fixed beforehand, so a plan with none may still work if you wait and see.**
- A plan with a range shows both windows, and a trial tightens both. Where there are safe windows, "Most pressing" and the to-do list go by them. "Good through" counts from the expected ready day.
- If a plan fits but no schedule is safe, its windows stay, and the top line warns and offers the conflicts. An impossible plan shows only its ordinary conflicts.
- Every forecast that a plan with a range would fit says whether a safe schedule would remain, or else what it would miss by.
- A plan with no range or mark has no safe windows, and its spreadsheet has no columns for them.

## Still waiting

- The sidebar asks "Has it come?" of each pinned step that can take a day or more at its slowest, has no recorded ready date, and was expected before today. Until you record its date or mark it "Still waiting", it counts as having come when expected. Either answer ends the question.
- Any pinned step with no recorded ready date can be marked in its details. Recording or unpinning clears the mark, and correcting the pin doesn't.
- A click or Space ticks "Still waiting", and Enter on it does nothing. Only Record, or Enter in "Ready on", records a date.
- A marked step can't be ready before today. Any of its quickest, expected and slowest ready days that has passed becomes today, as the days go by.
- A marked step whose slowest day has passed is **overdue**, with or without a range. While any is, nothing is called safe, and the page names the worst in place of safe windows and safe figures. Of two that tie, that's the one that was added first.
- No range, mark or passing day moves a pin or a recorded ready date.

## Conflicts and renewals

- **The days that a whole plan misses by** are those of its worst conflict, whatever order it was wired in. If there are several conflicts, and some waits and ages contradict each other on any dates, there's no quick way to be sure of the worst, so the page says "at least".
- A conflict that runs through a step with a recorded ready date counts the days that it really took. So, as with any pinned step, a shortfall before it and another after it add up.
- Conflicts are shown worst first, and those that tie are in the order that they were found. The panel goes back to the worst whenever they change. There may be more than were found, so the top line says "at least 2 conflicts".
- A renewal comes after its original is ready, and takes over the waits and ages of the uses that you tick.
- It's also given each of the original's needs that has a maximum age, with the same wait and age, unless you untick that. The original keeps its own. An extension's wire from its original counts as such a need, if the extension is renewed in turn. Every forecast counts the ticked needs, and names them if the plan would fit with none of them.
- Renew suggests serving the use in the conflict. It adds every other unpinned use that has a maximum age if that leaves a smaller figure, where fitting counts as 0.
- A renewal is said to help if it leaves fewer conflicts, and the plan is sure to miss by no more than before.
- A renewal starts with its original's range. For a safe schedule's conflict, the suggestion and "helps" go by the safe figures. A renewal that would leave nothing fitting has no safe figure, so it never helps, and counts as worse than one that has.

## The rules, and how they're kept

The rules are in site/src/rules, which has no vars or views. "Workable" is defined once, by `is_workable` in requirements.stet, and "safe" by `is_safe` in safety.stet. The solver is proved against those for every plan. The claims about handlers are at the top of app.stet.

**Proved**

- **Every plan gets an answer.** The solver always ends, and never panics or overflows, unless it runs out of memory.
- **Any date in a window leaves a workable schedule** for all the other steps, and no date outside it does. No window is empty. Each step is listed once, with its own window.
- **Any date in a safe window leaves a schedule that works however early or late each step is ready within its range,** and no date outside it does. It's in the ordinary window too. A plan is only said to have no safe schedule if it has none. The rules below on conflicts, figures and renewals hold for safe schedules too.
- **A step that's marked "Still waiting" hasn't come.** Nothing that needs it is offered a day before today plus its wait. While a step is overdue there are no safe windows or safe figures, and the most overdue step is named, with its days. "Has it come?" is asked of just the steps that "Still waiting" above describes.
- **A date can be tried just when it's in an unpinned step's window,** up to the end of 2199. Pinning it leaves the plan workable that day, though it may leave no safe schedule.
- **A suggested day works.** "Date to pin" gets its window's first weekday, and "Most pressing" and the to-do list get its last. A window with no weekday gives its own ends. Neither day is before today, and each leaves a workable schedule, or a safe one if it's from a safe window. An impossible plan has no such days.
- **No step on the to-do list has to be acted on before the day that "Most pressing" gives.** Each still has a day of its window left then, which is a weekday if the window has any. The list has every unpinned step, in the order of their last days to act, and those that tie in the order that their windows close. The order of any that still tie is only tested.
- **A recorded ready date is what counts,** whatever the step's pin and "Days it takes" are. Nothing that needs the step is offered a day before its wait from that date is over, or after its maximum age. No plan fits if that date is after the step's deadline.
- **Pins and recorded ready dates never move.** A pinned step is offered its own date and no other. Every change to a plan keeps all of these dates, apart from the following:
  - Pinning gives a date to one step, and only if it has none. Correcting changes one step's pin, and no ready date.
  - Recording or clearing changes one step's ready date, and no pin.
  - Unpinning clears both of that step's dates.
  - Removing a step loses its dates and its wires, and no other step's dates. It asks first if the step is pinned, or if a step that remains would lose a maximum age. What the question says, and that other steps go at once, are only tested.
  - Undo and Redo replace the whole plan. Deleting a plan loses it, and asks first.

  Only their own forms, buttons and shortcuts can do these things. Which keys send a form is only tested. The page also saves when you add or open a plan, and on your first visit, and what it saves then is only tested.
- **An impossible plan shows why.** A plan is only called impossible if no schedule works, and it then has at least one conflict.
  - A conflict is a closed loop of the plan's own requirements, which passes no step twice. Added up, they fall short by exactly the days that it misses by, whatever dates are chosen.
  - Its "Not before" and "Not after" dates belong to one step, and are that many days apart. Each date that leads to them is the one before it, moved by one requirement. So a pinned step along the way may be shown on a date that isn't its pin.
  - The steps and wires that are picked to be red are those of the conflict, and no others.
- **The days that a whole plan misses by** are those of the first conflict that's listed, and the list is worst first. The plan has no worse one, listed or not, unless it's said to miss by "at least" those days. That's only said if there are several conflicts, and some waits and ages contradict each other on any dates.
- **Adding a renewal drops nothing.** It adds one unpinned step, with the range that was asked for, and changes no other. Every wait and age survives, on the renewal if it was taken over and otherwise where it was. The renewal is given each ticked need with the same wait and age, and the only other new wire is the one from the original. It's refused only if there's no room or nothing that it serves can go stale, and the plan is then as it was. Removing a renewal doesn't give its wires back to the original.
- **A renewal does what was said.** If it's said to repair the plan, the renewed plan is workable with every ticked need, and the renewal has the window that was given. If it's said that the plan would fit without those needs, it would. If it's said to miss, the renewed plan has that figure. If it's said to help, no conflict that's left, listed or not, misses by more than the plan did.

**Where the proofs stop**

- **A workable or safe schedule may need a weekend or a holiday.** That goes for the schedule that a suggested weekday leaves, too.
- **They take the plan's word for what has come.** A late step that isn't marked "Still waiting" counts as having come, even for safe windows once its slowest day has passed. A recorded ready date counts as certain, even if it's in the future.
- They cover the answers that are worked out. Showing them is only tested, and so are reading today's date and passing in the right plan, step, date and counts from a form.
- The solver, the lists of windows and safe windows, and the picking of what's red are proved never to panic. Renewals, a conflict's dates, layout and views aren't, so their rules hold whenever they give an answer.
- That real dates never move, and that a removal asks first, are proved of each change that's handed over to be saved. They trust desk.stet to say which kind of change that is, and to store it, and they rest on Stet's experimental model of a page. Two tabs that save at the same moment can still lose a change.

**Only tested**

- That the views put each window, trial and red mark in the right place. Ten generated plans are read back from the page, besides the examples. Safe windows and marks are read back on plans that were worked out by hand.
- That the top line, the to-do list and "Date to pin" show those suggested days, from the right window, so that the first two count to the same day. Eight generated plans are read back and compared with a model, besides those that were worked out by hand.
- That no key records a ready date except on Record or in "Ready on". Enter and Space are tried on every control that the sidebar has for a pinned step.
- That counts are read as they were typed, and that a refused one stays and stops its form. Each of the eight fields is tried with the rest of its form.
- That a field follows another tab until you change it. The step, wire and Renew forms are each compared with a model on two runs of 40 edits.
- That the forms forecast the change that they then make, and that a renewal that mends one conflict of two is said to help.
- That Renew suggests the right uses, which is compared with a model on generated plans, and that the forecast names the ticked needs whenever the plan would fit without them.
- That a plan with no range or mark keeps the conflicts and spreadsheet that it had, and that a range changes no ordinary window or conflict.
- That when later dates would mend a plan, its figure is just how many days its real dates and deadlines would have to slip.
- That conflicts which tie keep their order, and that plans and files from before ready dates were kept open with the same pins and windows.
- That easing any one requirement of a conflict by the days missed clears that conflict. Another may remain. The page lists those that it finds, which may not be all there are.
- That Undo and Redo bring back the right plan, with the real dates that it had. They're compared with a plain model on four runs of 30 steps.
- All else that the page shows and does: the wording, the timeline, the table, dragging, saving, files, two tabs at once, and the turn of midnight, which takes up to a second to be noticed. A window with no end can only be tried as far as the timeline goes.

In case a definition is wrong, the solver is also compared with plain models that share no code with it. Those try every schedule on generated plans of three steps, walk every loop on plans of up to 7, and push steps later on plans of up to 12 and on three of 80. They do the same for safe schedules, where the first and last try every day of every range.

## Saving, and several tabs

- Plans are kept in Stet's `:unsent` area, which outlasts a crash of the browser. That's been tried by hand, since a page test can't kill its browser. Plans that an earlier version kept in `:local` are copied over once and left there, so that version doesn't see later changes, and the other way round.
- Saved plans and plan files keep recorded ready dates. Older ones have none recorded, so a date that was entered back then shows as expected, until it's recorded again. An earlier version of the page, after a rollback or in a tab that's still open, drops recorded dates when it saves, and refuses a file that has any.
- They keep ranges and marks too, and an earlier version treats those in the same way.
- If the saved plans can't be read, the warning has a button that saves their text, unchanged, as a file. The warning goes at the next change that's saved.
- A change is only made to the plan that's on the screen. A tab that has missed another's change to it catches up, saves nothing, and says so. It also catches up whenever you come back to it.
- In an open form, the fields that you haven't changed follow another tab's edits, and the rest stay as you typed them. The form closes if its plan or step is removed.
- The Renew form's name and three counts follow the original in that way, and its forecast and the renewal go by what it then shows. **Its ticks stay as they are.**
- Another tab's change to the same plan empties Undo and ends a trial. Its work on other plans doesn't.
- If two tabs save within a few milliseconds of each other, one's change can be lost, since a browser has no lock on this storage.

## How it works

Every requirement becomes a limit of the form "this is at most n days after that" (requirements.stet). A recorded ready date goes in as the days from its step's pin, and so does today, for a marked step that's late. Safe windows come from a second run of the same solver, on the ends of the ranges. network.stet keeps the tightest chain of limits between every two steps, adding one limit at a time. A window's ends are a step's chains to and from the calendar, and a limit that would close a negative loop is a conflict. Since the chains themselves are kept, they also answer "Why not sooner?". If a loop could run through two limits that were refused, schedule.stet makes a second pass in which pins and deadlines may slip, to find the worst. weekdays.stet picks the days to suggest from a finished window, so the solver knows nothing of weekends.

desk.stet holds the open plan and makes every change to it, counts.stet reads the counts that forms keep as text, sketching.stet follows the pointer on the board, and app.stet puts the views together.

It uses Stet's look, icons, panes, data table, gestures, undo, file button, dialogs, menus, tabs, toasts, tooltips and shortcuts. These parts were left:

- extra/zoomable is for a picture with edges, and the board has none, so it uses extra/gestures.
- extra/sortable orders rows, and cards go anywhere.
- widgets/range_slider has two thumbs, and trying a date needs one.
- widgets/combobox suits long lists, and the browser's own select does for a plan's steps.
- The timeline is a chart, so only the Dates tab uses extra/data_table.
