# Permits Before They Expire

A permit expediter can be too early as easily as too late, because surveys and approvals go stale. This page finds the window for ordering each document, so that all of them are valid when they're needed. It runs in the browser with no server, and keeps its plans there.

It's written in Stet, whose pages are experimental. It has only been tried in Chromium.

    stet run --watch    # serves it at http://127.0.0.1:8080
    stet test           # runs the tests, which need Node 22.15 and Chromium
    stet prove          # proves the claims
    stet release        # writes the site to site/dist

## Using it

1. **Draw the steps.** Double-click the board, or press Add step. Say how many days each one takes, and give it a deadline if it has one.
2. **Wire them.** Drag from the dot on one card to a later one, and enter the office's minimum wait and maximum age.
3. **Read the windows.** Drag along a bar to try a date, and the other windows tighten. Select a step to see why it can't be sooner or later.
4. **Pin real dates** as things happen, and record the day that a document really came.
5. **When nothing fits,** the conflicting chain turns red, and the page shows how many days it misses by. If a document goes stale in it, Renew adds a fresh copy, and says beforehand whether that repairs the plan.

The menu at the top holds your plans and two examples, whose numbers are made up. A plan can be saved as a file, and its dates as a spreadsheet. Press `?` for the keys.

## How days are counted

The brief left these open, so they're this page's own choices.

- All days are whole calendar days. Weekends and holidays count like any others.
- A step's date is the day that it's ordered, filed or started. It's **ready** a set number of days later, which is taken to be exact.
- A wait and an age both count from the day that the earlier step is ready to the later step's date. Both ends are allowed, so a document that's good for 30 days can be used on the 30th.
- A deadline is for being ready, and "Not before" is for starting.
- **A step that isn't pinned can't be before today,** since it hasn't happened. So windows shrink as days pass, and a plan that's left alone can become impossible.
- Each window stands alone. Choosing a date in one may narrow the others.
- Any date can be pinned, even outside its window, because a real date is a fact. The form warns first.
- A renewal comes after its original is ready, and takes over the waits and ages of the uses that you tick. It doesn't inherit what the original itself needed, so wire those if the office asks for them again.
- A plan has at most 80 steps, a count is at most 3,650 days, and dates that you enter run from 2000 to 2199.

## The rules, and how they're kept

The rules are in site/src/rules, which has no vars or views. "Workable" is defined once, by `is_workable` in requirements.stet, and the solver is proved against that for every plan.

**Proved**

- **Any date in a window leaves a workable schedule** for all the other steps, and no date outside it does. No window is empty. Pinning a date that was offered never makes the plan impossible.
- **Pinned dates never move.** A pinned step is offered its own date and no other. Of a plan's edits, only pinning or unpinning a step changes its pin, and only removing the step loses it. Adding a renewal keeps every pin.
- **An impossible plan shows why.** A plan is only called impossible if no schedule works, and it then has at least one conflict. Each conflict is a closed loop of the plan's own requirements. Whatever dates are chosen, the days over those requirements, less any to spare, come to exactly the days that it misses by. The two dates worked out for it are that far apart.

The proofs are about calls that return. They don't show that the solver never panics.

**Only tested**

- That the solver gives an answer. It's compared with trying every schedule on generated plans of three steps, and run on one of 80.
- That a conflict names no needless requirement, and that easing any one of them by the days missed clears that conflict. Another may remain. The page lists those that it finds, which may not be all there are.
- How a renewal rewires a plan, and what it says that it would mend.
- All that the page shows and does: the wording, the dates along a trail, the highlighting, the timeline, dragging, the forms, Undo, saving, files, two tabs at once, and the turn of midnight. Undo goes back to an earlier plan, with the pins that it had.

If two tabs save within a few milliseconds of each other, one's change can be lost.

## How it works

Every requirement becomes a limit of the form "this is at most n days after that" (requirements.stet). network.stet keeps the tightest chain of limits between every two steps, adding one limit at a time. A window's ends are a step's chains to and from the calendar, and a limit that would close a negative loop is a conflict. Since the chains themselves are kept, they also answer "Why not sooner?".

desk.stet holds the open plan and makes every change to it, sketching.stet follows the pointer on the board, and app.stet puts the views together.

It uses Stet's look, icons, panes, data table, gestures, undo, file button, dialogs, menus, tabs, toasts, tooltips and shortcuts. These parts were left:

- extra/zoomable is for a picture with edges, and the board has none, so it uses extra/gestures.
- extra/sortable orders rows, and cards go anywhere.
- widgets/range_slider has two thumbs, and trying a date needs one.
- widgets/combobox suits long lists, and the browser's own select does for a plan's steps.
- The timeline is a chart, so only the Dates tab uses extra/data_table.
