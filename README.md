# Permits Before They Expire

A permit expediter can be too early as easily as too late, because surveys and approvals go stale. This page finds the window for ordering each document, so that all of them are valid when they're needed. When nothing fits, it shows why, and offers a renewal. It runs in the browser with no server, and keeps its plans there.

It's written in Stet, whose pages are experimental, and it has only been tried in Chromium.

    stet run --watch    # serves it at http://127.0.0.1:8080
    stet test           # runs the tests, which need Node 22.15 and Chromium
    stet prove          # proves the claims
    stet release        # writes the site to site/dist

## Making a plan

You draw each filing or document as a **step**, and **wire** it to the steps that need it, with the office's minimum wait and maximum age. The page gives each step a **window** of workable dates, which tightens as you **pin** real dates. If an office quotes a range of days, each step also gets a **safe window**, which works however early or late the offices are within their ranges.

This example gives the same answers on any day.

1. Open the menu at the top, choose "New plan…", and call it Garage.
2. Use "Add step" to add Survey, which takes 10 days, Review, which takes 45, and Permit, which takes 0.
3. Drag from the dot on Survey's card to Review, and save. Wire Review to Permit in the same way. Then wire Survey to Permit, with a "Maximum age" of 60.
4. Select Survey, and press Pin. The Dates tab now gives Review and Permit 15 days of leeway each, since the survey is good for 60 days and the review uses 45 of them.
5. Select Review, press "Edit step", and make it take 70 days. The three cards turn red, and the top line says "Nothing fits. The plan misses by 10 days."
6. Press "Renew Survey". The form says "That would repair the plan." Press "Add renewal", and the top line says "Everything fits."

You can also drag along a bar of the timeline to try a date, or select a step to see why it can't be sooner or later. The menu has three more examples, whose numbers are made up. A plan can be saved as a file, and its dates as a spreadsheet. Press `?` for the keys.

## What is proved

"Workable" is defined by `is_workable` in requirements.stet, and "safe" by `is_safe` in safety.stet. These hold for every plan.

- **Every plan gets an answer from the solver,** unless the browser runs out of memory.
- **Any date in a window leaves a workable schedule,** and no date outside it does. Each step has its own window, which is never empty. Pinning a date that can be tried leaves the plan workable that day.
- **Any date in a safe window leaves a safe schedule,** and no date outside it does. That date is in the ordinary window too.
- **A plan is only called impossible, or unsafe, if it is.** It then shows at least one conflict, which is a loop of its own requirements that passes no step twice. That loop falls short by exactly the days that it's said to, its two trails of dates add up, and just its steps and wires are picked to be red.
- **The days that a plan misses by** are those of its worst conflict, which is listed first. No worse one exists, unless the page says "at least".
- **Windows count from recorded ready dates and from "Still waiting",** as the rules below say. The right steps are asked about, and an overdue step is named in place of anything safe.
- **A suggested day works.** It's the weekday that the rules below give, and is never before today. The to-do list has every unpinned step, and none has to be acted on before the day that "Most pressing" gives. Ties are proved to go by when windows close, and their further order is only tested.
- **Real dates never move.** Pinning, correcting, recording, clearing, unpinning and removing each touch only their own step's dates, and only their own controls can do them. No other change touches one, apart from Undo and Redo. A pinned step is offered only its own date.
- **A removal asks first** if it would lose a pin or cost another step a maximum age, and so does deleting a plan.
- **A renewal drops no requirement, and does what was said.** It adds just the step and wires that the rules below give, or else changes nothing. The renewed plan has the window or the figure that was forecast, and would fit without the needs that are named. A renewal that's said to help leaves no conflict that's worse than the plan's was.

The proofs cover the answers that are worked out, and not how they're shown. Those about renewals and a conflict's trails hold whenever there's an answer, but don't rule out a panic. Those about real dates and removals cover each change that's handed over to be saved. They trust desk.stet to say which kind of change that is and to store it, and they rest on Stet's experimental model of a page.

## What is only tested

- The page is tested to show each answer in the right place and words, on generated plans and on plans that were worked out by hand. That includes choosing between ordinary and safe windows for its advice.
- The forms are tested to read what's typed, to forecast the change that they then make, and to record a ready date only on the right keys.
- Undo and Redo, the uses that Renew suggests, and fields that follow another tab are each compared with a plain model.
- Tests show that a renewal is said to help, and its needs are named, when they should be. They also show that a range changes no ordinary window or conflict, and that easing any one requirement by the days missed clears its conflict.
- Saving, files, older plans, two tabs, dragging and the turn of midnight are tested. That plans outlast a crash of the browser has only been tried by hand.

In case a definition is wrong, the solver is also compared with slow models that share no code with it. They try every schedule on plans of three steps, walk every loop on plans of up to 7, and push steps later on plans of up to 80.

## The rules

### Days and windows

- Days are whole calendar days, including weekends and holidays. A plan has at most 80 steps, dates run from 2000 to 2199, and a count is a whole number from 0 to 3,650.
- A step's date is the day that it's ordered, filed or started, and it's expected to be **ready** "Days it takes" later. "Not before" is for its date, and "Ready by" is for being ready.
- A wait and an age both count from the day that the earlier step is ready to the later step's date. Both ends are allowed, so a document that's good for 30 days can be used on the 30th.
- A step that isn't pinned can't be before today. So windows shrink as days pass, and a plan that's left alone can become impossible.
- Each window stands alone, and choosing a date in one may narrow the others. Any date of an unpinned step's window can be tried, which tightens the ordinary and safe windows until you pin it or let it go.

### Ranges and safe windows

- "At quickest" and "At slowest" give a step a **range**. A blank means the same as "Days it takes", so three equal counts aren't a range. Counts that are out of order are refused.
- A schedule is **safe** if its dates, unchanged, meet every requirement however long each step takes within its range. So waits and deadlines count the slowest days, and maximum ages the quickest. Ordinary windows and "Good through" count the expected days.
- A plan that fits shows its safe windows, or why it has none, if any step has a range, even once that step's ready date is recorded. The table and the spreadsheet only have columns for them if it has a range or an overdue step.
- If a plan fits but no schedule is safe, its windows stay, the top line turns amber, and "Show why" opens those conflicts. An impossible plan shows only its ordinary conflicts.
- A forecast that a plan with a range would fit also says whether a safe schedule would remain, or what it would miss by.

### Real dates

- Any date can be pinned, even outside its window, because a real date is a fact. The form warns first.
- A pinned step's ready date is either expected or **recorded**, and its details say which. A recorded one replaces the step's whole range, even if it's outside it, and waits, ages and the deadline count from it.
- A recorded date is on the pinned day or in the 3,650 days after it, and a change to either date that would break this is refused. Correcting a pin keeps the recorded date, and Unpin clears both.
- The sidebar asks "Has it come?" of each pinned step that can take a day or more at its slowest, and was expected before today. Recording its date or marking it **Still waiting** ends the question, and until then it counts as having come when expected.
- Any pinned step with no recorded date can be marked. Recording or unpinning clears the mark, and correcting the pin doesn't. A marked step can't be ready before today, so any of its quickest, expected and slowest ready days that has passed becomes today.
- A marked step whose slowest day has passed is **overdue**, with or without a range. While any is, nothing is called safe, and the page names the most overdue step instead. Of two that tie, that's the one that was added first.

### When to act

- The page suggests weekdays, for every kind of step. "Most pressing" and the to-do list count to a window's last weekday, and "Date to pin" starts at its first. All three go by safe windows where there are any.
- A window that's all weekend gives its own first and last days, even if it's a safe one whose ordinary window has a weekday. "Too early" counts to the day that a window really opens, and a weekend date can be tried, pinned or recorded.
- The list goes by those last days, and "Most pressing" is its first step. Ties go by when the windows really close, then by when they open, and then by the board. Steps with no last day are at the end.
- A date that you're trying fills "Date to pin". In an impossible plan, that field starts at today.

### Conflicts and renewals

- Conflicts are shown worst first, with ties in the order that they were found, and the panel goes back to the worst whenever they change. There may be more than were found, so the top line says "at least 2 conflicts".
- A plan's figure doesn't depend on the order that it was wired in, and if later dates would mend it, it's how far its real dates and deadlines would have to slip. It's only given as "at least" if there are several conflicts, and some waits and ages contradict each other on any dates.
- A conflict counts the days that a recorded step really took. Shortfalls before and after a pinned step add up, so a trail may show that step on a date that isn't its pin.
- A renewal is an unpinned step that starts with its original's three counts, and comes after the original is ready. It takes over the waits and ages of the uses that you tick. It's refused if the plan is full, or if none of those uses can go stale.
- It's also given each of the original's needs that has a maximum age, on the same terms, unless you untick that. The original keeps its own. An extension has to be asked for before its original expires, and that wire counts as such a need if the extension is renewed in turn. A forecast names the ticked needs if the plan would fit, or be safe, with none of them.
- Renew suggests serving the use that's in the conflict. It adds every other unpinned use that has a maximum age if that leaves a smaller figure, where fitting counts as 0.
- A renewal is said to help if it leaves fewer conflicts, and the plan is sure to miss by no more than before. For a safe schedule's conflict, this and the suggestion go by the safe figures, and leaving nothing that fits is worse than any figure.

### Removing a step

- A step takes its dates and all its wires with it, and Undo brings them back. So a renewal's wires don't go back to its original.
- If the step is pinned, or another needs it with a maximum age, one question gives the dates and the limits that would go. Any other step goes at once.

### Forms

- Text that isn't a count stays as you typed it. Its field says so, and the form neither forecasts nor saves. "1,000" is a thousand days, even in a German browser.
- A date that's half typed stops the step's form too, and a click on a kind takes you back to that date.
- Only Record, or Enter in "Ready on", records a date. A click or Space ticks "Still waiting", and Enter on it does nothing. Enter on the Renew form's tick boxes adds the renewal.
- A field follows another tab's edits until you change it, and one that you type back to its saved value counts as unchanged. The Renew form's name and counts follow its original in that way, but its ticks stay. A form closes if its plan or step is removed.

### Saving, and several tabs

- Plans are kept in Stet's `:unsent` area, which outlasts a crash of the browser. Those that an earlier version kept in `:local` are copied over once and left there, so neither version sees the other's later changes.
- Older plans and files open with the same pins and windows, and no ready date recorded. An earlier version of the page drops recorded dates, ranges and marks when it saves, and refuses a file that has any.
- If the saved plans can't be read, a warning offers their text, unchanged, as a file. It goes at the next change that's saved.
- A change is only made to the plan that's on the screen. A tab that has missed another's change to it catches up, saves nothing, and says so. It also catches up whenever you come back to it.
- Another tab's change to the same plan empties Undo and ends a trial, but its work on other plans doesn't.

## Limits

- Holidays aren't allowed for. Pinning a weekday may leave another step only a weekend.
- Safe dates are fixed beforehand, so a plan with none may still work if you wait and see.
- The page takes your word for what has come. A late step that isn't marked counts as having come, even for safe windows, and a recorded date counts as certain, even if it's in the future.
- A step that's pinned on a future day leaves the to-do list, and nothing says when it's due.
- A pin's forecast doesn't say how little leeway it leaves the other steps.
- A miss that's already history takes away every window.
- If another tab makes the plan fit while the Renew form is open, the form goes on speaking of a repair.
- Opening another plan empties Undo, and two plans can have one name.
- The warning about unreadable plans says "this is the example" even over an earlier version's old copy.
- If two tabs save within a few milliseconds of each other, one's change can be lost, since a browser has no lock on this storage.
- With forced colors the timeline has no bars, and "Show all" can't fit a very long plan.
- A window with no end can only be tried as far as the timeline goes, and midnight takes up to a second to be noticed.

## How the code is laid out

The rules are in site/src/rules, which has no vars or views.

- plan.stet has the steps and wires, and requirements.stet turns each requirement into a limit of the form "this is at most n days after that".
- network.stet keeps the tightest chain of limits between every two steps. A window's ends are a step's chains to and from the calendar, which also answer "Why not sooner?". A limit that would close a negative loop is a conflict, and schedule.stet finds the worst of those.
- safety.stet runs the same solver on the ends of the ranges. Its `standing_of` gives a plan's windows and safety together, for the open plan, a trial or a forecast.
- renewal.stet adds and forecasts renewals, and weekdays.stet picks the days to suggest from a finished window.

The page is in site/src. desk.stet holds the open plan and makes every change to it, and app.stet puts the views together, below the claims about handlers. The forms share controls.stet and forecast.stet, and words.stet puts the answers into sentences. The tests share rules/sample_plans.tests for writing plans, and helpers.tests for working the page.

It uses Stet's look, icons, panes, data table, gestures, undo, file button, dialogs, menus, tabs, toasts, tooltips and shortcuts. These parts were left:

- extra/zoomable is for a picture with edges, and the board has none, so it uses extra/gestures.
- extra/sortable orders rows, and cards go anywhere.
- widgets/range_slider has two thumbs, and trying a date needs one.
- widgets/combobox suits long lists, and the browser's own select does for a plan's steps.
- The timeline is a chart, so only the Dates tab uses extra/data_table.
