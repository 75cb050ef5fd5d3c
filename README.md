# Hanging Tool Board

This page plans the pegboard above a repair bench. Each tool hangs at its natural angle, and a place is accepted only if every tool can still be lifted off without knocking another. The page then prints a hook list and full-size silhouettes, so that every bench gets the same board.

It has no server. It's written in Stet, whose pages are experimental, and it has been tried only in Chromium.

    stet run --watch    # serves it at http://127.0.0.1:8080, and needs Node 22.15 or later
    stet test --scripts # runs the tests
    stet prove          # proves the claims
    stet release        # writes the site to site/dist

## A first board

A first visit shows an example with twenty tools on 48 × 24 inches. Rows have letters and columns have numbers, and a tool is placed by its hook's top left peg.

1. Open the **⋯** menu at the top right, and choose **Clear the board**.
2. On the shelf below the board, click **Hammer**, **Screwdriver**, **Tire lever** and **Torx driver**.
3. Choose **Tidy by job**. The four go to G8, G12, G42 and L26, and the Torx driver is still selected.
4. Type R12 in **Move to hole**, and press Enter. The page says "Not moved. Lifting Torx driver off would knock Screwdriver." Enter R14 instead, and it moves there.
5. Choose **Printout**, and enter 3 in **Benches**. You'll see these two tables, and silhouettes on 3 sheets.

| Hook | Each board | For 3 benches |
|-|-|-|
| Angled peg | 2 | 6 |
| Heavy hook | 1 | 3 |
| Ring holder | 1 | 3 |

| Holes | Tool | Job | Hook |
|-|-|-|-|
| G8, G9, H8, H9 | Hammer | General | Heavy hook |
| G12, H12 | Screwdriver | General | Angled peg |
| G42, H42 | Tire lever | Flats | Angled peg |
| R14, R15 | Torx driver | Brakes | Ring holder |

Choose **Print**, at 100% on A4 or Letter, and check the ruler on a sheet. The printout also has a map of the board, and a table of any fixtures.

## What else you can do

- **Trace your own** tool by clicking round it, over a photo if you like. Mark where it hangs, and it swings to rest. If there's no room for it, **Put aside** keeps the tracing on the shelf while you make some.
- **Drag** a tool, or select it and use the arrow keys. The holes where it fits light up, and a place that's refused says why. Escape cancels a drag, Delete or Backspace removes the tool, and Ctrl+Z undoes up to 200 steps.
- **Pin** a tool once it's settled, and **Tidy by job** lays the others out round it.
- **Block holes** that have a screw in them or a batten behind. The button beside that one sets the board's size.
- **Add a fixture** for anything that can't be hung on or lifted past, such as a socket on the board or a cabinet above it.
- **Download** the plan from the ⋯ menu, and open it elsewhere.

A keyboard is enough. On the tracing sheet the arrow keys move a pen, and Space clicks or drags. A hole to block can be typed.

## The rules

### Hanging

- No two hooks share a hole. Every peg lands on a hole that's on the board and isn't blocked, and no tool hangs over an edge.
- Every tool can be lifted off while the others stay put, with 4 mm to spare from each other tool and hook. Nothing can hang inside another tool's cut-out.
- Lifting off is straight up and then straight out. A tool rises by its hook's lip, or from a ring holder by all that hangs below the ring, and then by 5 mm more. The wall above the board is taken to be clear unless there's a fixture.
- The hook list matches the board exactly.
- Holes are an inch apart. The four hooks and twenty tools have typical sizes, so compare them with yours. The page doesn't judge whether a hook suits a tool.

### Balance and marks

- A tool balances as a flat shape that's equally thick all over, less its cut-outs, and swings freely about its mark. That can't be adjusted, so one with a heavy head may really hang at a somewhat different angle.
- A mark **holds** if it's on the metal, its border included, or if there's metal up to 8 mm straight above it as the tool hangs. That's the same for every hook. The tool may still settle a few millimeters, a mark on the metal is taken on trust, and slipping sideways isn't judged.
- No tool is hung from the tracer or the shelf unless its mark holds, and the page never moves a mark. A mark within 3 mm of the balance point is refused too, since the tool would spin.
- Only a saved plan can have a mark that doesn't hold. It opens with nothing moved if the mark is inside the outline or within 15 mm of it. That tool is taken to hang where it's shown, and can be moved, changed, copied and tidied.
- Exactly those tools have the warning that they would drop. That's a red triangle on the board, a sentence when one is selected, and its name and holes at the top of the printout, whose first page has room for about 200.
- A photo has no scale, so each new one needs the tool's length, in whole millimeters.

### Fixtures

- A fixture is an upright rectangle with a name of 1 to 40 characters, not all blank. Its left and top are from -1000 to 3000, right and down from the board's top left corner, and its width and height are from 1 to 4000, all in whole millimeters. Fixtures may be off the board, overlap each other and blocked holes, and share a name.
- No hook, and no tool at any height of its lift, is within 4 mm of a fixture. A refusal names the fixture, and says whether the tool would be too close, or else its hook, or else only its lift.
- Changing the fixtures is one step of Undo, loses no tool, and moves only those that couldn't stay. Those all come down and go back up, the largest first, each as near to its old holes as it can. If no room is found for one, it's named and nothing changes, though another order might have fitted.
- A message names the moved tools, with their old and new holes. It isn't printed, and lasts until it's dismissed, the plan changes or the page is closed or reloaded.
- Tidying and resizing never move, trim or drop a fixture. **Clear the board** keeps the fixtures and the blocked holes.
- If another tab changes or removes the fixture that a form has open, the form says so, and offers to add a new one.
- Fixtures are drawn hatched, and to scale for up to 48 mm past the board's edge. One that goes further is cut short, with a dashed outline, and one that's further off is a strip at the nearest edge.

### Pins

- A pinned tool's top left peg stays in its hole until the tool is unpinned or removed. A drag, an arrow key, a typed hole and **Move it to them** each say that it's pinned. Its name, job, hook and outline can still be changed, and it stays pinned.
- A pin never outranks the other rules. A size, a fixture, a hook or an outline with which a pinned tool couldn't stay is refused, and the refusal names that tool and says that it's pinned. Its neighbors aren't moved to make room for a new hook or outline.
- Pinning or unpinning moves nothing, and is one step of Undo. A new tool or a duplicate isn't pinned.
- A pin is drawn in blue on its peg, and a neighbor's warning shows through it. Pins are saved and downloaded with the plan, and aren't in the printout or the CSV.

### Jobs and tidying

- A new tool goes next to the others for its job, but keeping a job together is only a help. A tool that's more than 100 mm from its job's main group gets a round yellow warning, and a button that brings it back.
- Tidying and resizing put the other tools round the pinned ones. They take the layout that leaves the fewest tools apart, which may link two pinned tools with the others for their job. A tool then goes beside a pinned group for its job if any hole allows that, even if the rest can't follow.
- If that would leave more tools apart than there were, Tidy moves nothing.

### Keys, typing and edits

- After a tap, a click or a drag, Delete and the arrow keys act on the selected tool, and on none if none is selected. A tool that's reached with Tab takes them itself, and keeps the focus when another tab changes the other tools.
- A typed length, name or number of benches counts as soon as you press Enter, press elsewhere with a finger or a mouse, or print. A number that isn't allowed is refused with a reason, and a tool that's given a blank name keeps its old one.
- An edit changes only the tool that was opened, wherever it has been moved and whatever has been done to the others in any tab. If it has been removed, or given another name, job, hook or outline, or the page can't tell which one it is, the tracer says so and keeps the tracing. **Hang it** is then disabled, and the board changes only if you choose **Add it as a new tool**.

### Saving

- The plan is kept in the browser, though a crash can lose the last minute. Undo, a photo and an unfinished tracing last only until the page is closed, and the browser asks before it leaves a tracing or a plan that couldn't be saved.
- A change in a tab that has missed another tab's save isn't made, and the newer plan is shown.
- If the storage is full, the page says so at each change, and saves them all at the first change for which there's room. If another tab saves first, its plan is shown, and a message says that the unsaved changes were lost, until it's dismissed.
- Older saved plans still open. One that breaks a rule, as one edited by hand might, is refused whole, and a reason that's about a tool starts with that tool's name.
- If the browser's copy can't be read, the page opens with the example, and a tab that's already open keeps its plan. A notice about the newest such text gives the reason, and downloads it exactly as it was stored. The notice isn't printed, and stays until it's dismissed. The text is then still under the key `plan.unread`, or `plan.unread.2` and so on, where only the browser's developer tools reach it.

## Known limits

- A pinch can move a tool or block holes, and a thin tool is hard to trace on a phone.
- A photo that the browser can't show is accepted.
- A narrow silhouette's caption loses the end of a long name.
- Shrinking the board forgets the blocked holes that it cuts off, and doesn't name the tools that it moves.
- One pin can make Tidy rearrange a board that it had called tidy.
- Tidy can miss a layout that would fit a very full board. On the largest, with 160 tools and pins all over it, it takes about 15 seconds.
- Another tab's save ends Undo, and erasing the browser's copy resets an open tab that has nothing unsaved.
- Printing straight after typing a refused number of benches uses the old number.
- A saved plan has no ids. Within a tab, tools are told apart exactly, even through Undo, but in a plan that you open or another tab saves, a tool is known by its design, its hole and its place in the order. That limits an edit:
  - The page can't tell identical tools apart if they take one another's holes, as in another tab's Tidy. Nor can it always after a tab has slept through several moves of them.
  - A tool that another tab removes or changes, and then brings back with Undo, counts as a new one.
  - If a tab sleeps through a tool's removal, an identical one that has taken its hole or its place in the order is taken for it.

## What's proved

- **Every board keeps the rules for hanging,** however it was made, changed or loaded. No hooks share a hole, every peg is in a real hole, and no outline is over an edge by more than 0.01 mm of rounding. A lift clears its own hook's lip or ring, and all the way up the outline stays 4 mm from each other outline, hook and fixture. Hooks stay 4 mm from fixtures, and the room that's kept for one reaches 4 mm past the middle of each peg and past the spot where its tool hangs.
- **Hanging a tool** is refused exactly when the place breaks a rule, and then nothing changes. Hanging or removing one tool moves no other, and blocking or freeing a hole changes no other hole or fixture.
- **A new tool lacks room only if no hole allows it.** The holes that light up are exactly the allowed ones, and a search for the nearest finds it.
- **A pinned tool stays in its hole** through hanging, editing, tidying, resizing and changing fixtures, and none of those adds or removes a pin. Pinning, unpinning and removing a tool move nothing, and change no other pin. When a tool is hung, a pin forbids only its own tool's move.
- **Changing the fixtures** gives exactly those that were asked for, with the same tools, size and blocked holes. It's never refused if every tool could stay, and a tool that could stay doesn't move. One that moves has no nearer hole left, and the list of moves has exactly those tools and their places.
- **Tidying and resizing** only move tools, and never lose, add or alter one. The fixtures are as they were, and each hole that's left stays blocked or free.
- **A mark is found to hold** exactly when the rule says so, to a millionth of a millimeter. The list of tools that would drop has exactly those whose marks don't hold, with their names and holes.
- **The hook list** has one line for each tool, with its name, job, hook and all of its holes. Each kind of hook is bought as many times as it's on the board, for each bench.
- **Saving and opening** keep the size, blocked holes, fixtures and number of benches, and every tool's design, hole and pin. When one plan takes another's place, a tool is only ever taken for one with the same design.
- **A traced tool** has exactly the outline, cut-outs and mark that are on the sheet, and its length scales all three alike.
- **A silhouette** is the outline that the rules check, with all of its cut-outs. Every point of every tool and hook is in a part that's on some sheet, and no part is over 188 by 229 mm.
- **Naming a tool's holes** can't give an error, wherever it has been dragged. No other claim rules out an error, which shows "Something went wrong" and abandons that step.

These proofs stop at the functions in geometry/ and rules/, and are about a flat outline at the angle that the page works out. "Allowed" and "could stay" are as the page measures. It covers each outline with thin rectangles that are proved to leave none of it out, so a place that's too tight is never accepted.

## What's only tested

- **The measuring is compared with slow models** of the balance point, the angle, "straight above" and the lift. The rectangles are tested to be at most 2.2 mm too large. Each hook's measurements, that a lift is no higher than it should be, a typed length and which hole is nearer are tested too.
- **Finding a layout is tested,** with fixtures and pins or without. So are keeping jobs together and beside their pins, finding room for the tools that a fixture lands on, and where an arrow key takes a tool.
- **The page is tested to call the rules rightly.** After each kind of change, the saved plan and the warnings are compared with a plain model. Other tests cover Undo, the tracer, each refusal's words, the forms, and which tool a key, a drag or an edit acts on. What's typed is compared with pressing Enter first, by mouse and by Chromium's emulated finger.
- **Keeping your work is tested,** from a plan's JSON and opening good and older plans to the questions before leaving. Full storage, damage, erasure and edits in two tabs are compared with plain models.
- **All that's drawn, printed or downloaded is only tested,** as are holes' names such as C12 and what a screen reader is told. The tests read back the tables, the CSV and the map, and measure the silhouettes at full size in Chromium. test/printing.mjs prints to PDF on A4 and Letter, and counts the pages. "A first board" above is a test too.

Four rules are checked each time, by code that's only tested. Tidy counts the tools that are apart, before and after. A design's size and lines are checked whenever it's traced or opened. A mark is checked to hold before a tracing is hung, and for the shelf as the page opens. Every tool is checked to be within ten meters of its hook, which the limit of 800 mm keeps it far short of.

## The code

It's all in site/src.

- **geometry/ and rules/** have no state or views, and have all of the claims. Start at rules/board.stet. The longer proofs are in a proofs/ folder beside their code.
- **state/** has what changes. The views read the plan from workshop.stet and change it by commands.stet. Each change goes through history.stet, which keeps Undo, to browser_copy.stet, which saves it. A tool's id means something only on one board, so state that outlasts a change keeps its serial, from serials.stet.
- **views/** draws the page, and keys.stet there says which tool gets a key.
- **testing/** has the samples, steps and slow models that the tests share. Each x.tests is beside the x.stet that it tests.

The page uses Stet's look, data table, zoomable frame, undo, uploads, icons, dialogs, toasts, tabs, menus, tooltips and shortcuts. It leaves out the combobox, since five jobs and four hooks fit plain selects, and the panes, since the side panel needs only one width. The message about moved tools isn't a toast, which the page can't take back when the plan changes, and the fixtures are a plain list beside the board, where a table's columns wouldn't fit. The tracing sheet isn't zoomable, because every press on it places a corner or the mark.
