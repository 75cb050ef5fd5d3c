# Hanging Tool Board

A pegboard planner for a bike repair shop. Each tool hangs at its natural angle, and a place is accepted only if every tool can still be lifted off without knocking another. It prints full-size silhouettes and a hook list, so that every bench gets the same board.

It's one web page with no server. It's written in Stet, whose pages are experimental, and it has been tried only in Chromium.

    stet run --watch    # serves it at http://127.0.0.1:8080, and needs Node 22.15 or later
    stet test --scripts # runs the tests
    stet prove          # proves the claims
    stet release        # writes the site to site/dist

## Using it

- **Add a tool** from the shelf, or **trace your own** by clicking round it, over a photo if you like. Mark where it hangs, and it swings to rest. It goes next to the other tools for its job. If there's no room, **Put aside** keeps the tracing on the shelf while you make some.
- **Drag** a tool, or select it and use the arrow keys or type a hole, such as C12. The holes where it fits light up, and a place that's refused says why. Escape cancels a drag, Delete removes the tool, and Ctrl+Z undoes.
- **Pin** a selected tool once it's settled, and it stays where it is until you **Unpin** it.
- **Tidy by job** lays the board out afresh, round any pinned tools. **Block holes** marks those that have a screw in them or a batten behind. The button beside it sets the board's size.
- **Fixtures** are things that can't be hung on or lifted past, such as a socket on the board or a cabinet above it. Add, change and remove them in the list beside the board.
- **Printout** has a map, a table of any fixtures, the hooks to buy for all the benches, where each hook goes, and the silhouettes. Print at 100% on A4 or Letter, and check the ruler on a sheet.

The plan is kept in the browser, and can be downloaded and opened elsewhere. A browser that crashes can lose the last minute. Undo, a photo and an unfinished tracing last only until the page is closed, and the browser asks before it leaves a tracing or a plan that couldn't be saved. A change in a tab that has missed another tab's save isn't made, and the newer plan is shown.

If the storage is full, the page says so at each change, and saves them all at the first change for which there's room. If another tab saves first, its plan is shown, and a message that stays until it's dismissed says that the unsaved changes were lost.

If the browser's copy can't be read, the page opens with the example, and a tab that's already open keeps its plan. A notice gives the reason and downloads the text exactly as it was stored. It's about the newest such text, isn't printed, and stays until it's dismissed. Dismissing erases nothing, but the text is then only under the key `plan.unread`, or `plan.unread.2` and so on, where it takes the browser's developer tools to reach it.

A length, a name or a number of benches that you've typed counts as soon as you press Enter, press elsewhere with a finger or a mouse, or print. A number that isn't allowed is refused with a reason, and a tool that's given a blank name keeps its old one.

A keyboard is enough. On the tracing sheet the arrow keys move a pen, and Space clicks or drags. A hole to block can be typed.

## The rules that it keeps

1. No two hooks share a hole.
2. Every peg lands on a hole that's on the board and isn't blocked, and no tool hangs over an edge.
3. Every tool can be lifted off while the others stay put, with 4 mm to spare from each other tool and hook.
4. The hook list matches the board exactly.
5. No tool is hung from the tracer, or picked from the shelf, unless its mark **holds**. It holds if it's on the metal, its border included, or if there's metal straight above it within 8 mm as the tool hangs. That's the same for every hook, and the page never moves a mark.
6. A tool on the board has the warning that it would drop exactly when its mark doesn't hold. That's a red triangle on the board, a sentence when it's selected, and its name and holes at the top of the printout, whose first page has room for about 200.
7. No hook, and no tool at any height of its lift, is within 4 mm of a fixture. A refusal names the fixture, and says whether the tool would be too close, or else its hook, or else only its lift.
8. Changing the fixtures loses no tool, and moves only those that couldn't stay. Each of those is rehung as near to its old holes as the rules allow, and a message gives its name with its old and new holes. If one is pinned, or no room is found for one, it's named and nothing changes. A change is one step of Undo, with all that it moved.
9. Tidying and resizing never move, trim or drop a fixture. A plan that was saved before there were fixtures opens as it was, with none.
10. A pinned tool stays put until it's unpinned or taken off the board, which means that its hook's top left peg stays in the same hole. A drag, an arrow key, a typed hole and **Move it to them** each say that it's pinned. Its name, job, hook and outline can still be changed, and it stays pinned.
11. Pinning or unpinning moves nothing, and is one step of Undo. A new tool or a duplicate isn't pinned. Pins are saved and downloaded with the plan, and aren't in the printout or the CSV. A plan that was saved before there were pins has none.
12. Tidying and resizing put the other tools round the pinned ones, and where they can, beside a pinned one for their job. With nothing pinned, every tool goes where it did before there were pins.
13. An edit changes only the tool that was opened, whatever has been done to the others in any tab, and wherever that tool has been moved. If it has been removed, or given another name, job, hook or outline, or the page can't tell which one it is, the tracer says so and keeps the tracing. **Hang it** is then disabled, and the board changes only if you choose **Add it as a new tool**.
14. After a tap, a click or a drag, Delete and the arrow keys act on the selected tool, and on none if none is selected. A tool that's reached with Tab takes them itself, and keeps the focus when another tab changes the other tools.

## What the brief left open

- **Lifting off** is straight up and then straight out. A tool rises by its hook's lip and 5 mm more, and from a ring holder by all that hangs below the ring and 5 mm more. That may take it above the board's top edge, where the wall is taken to be clear unless there's a fixture.
- **A fixture** is an upright rectangle with a name of 1 to 40 characters, not all blank. Its left and top are from -1000 to 3000, right and down from the board's top left corner, and its width and height are from 1 to 4000, all in whole millimeters. Fixtures may be off the board, overlap each other and blocked holes, and share a name. **Clear the board** keeps them, as it keeps blocked holes.
- **Fixtures are drawn** hatched, and to scale for up to 48 mm past the board's edge. One that goes further is cut short, with a dashed outline, and one that's further off is a strip at the nearest edge.
- **The tools that a fixture lands on** all come down, and go back up one at a time, the largest first. Only that order is tried, so on a very full board a change can be refused though some other order would fit. The message about them lasts until it's dismissed, the plan changes or the page is closed or reloaded, and isn't printed. If another tab changes or removes the fixture that a form has open, the form says so, and offers to add a new one.
- **A pin** is drawn in blue on the hook's top left peg. If a neighbor's warning reaches it, the warning shows through.
- **Round pinned tools,** Tidy takes the layout that leaves the fewest tools apart, and may link two pinned tools with the others for their job. A tool then goes beside a pinned group for its job if any hole allows that, even if the rest can't follow. If that would leave more tools apart than there were, Tidy moves nothing. On the largest board, with 160 tools and pins all over it, this takes about 15 seconds.
- **A pin never outranks the other rules.** A size, a fixture, a hook or an outline with which a pinned tool couldn't stay is refused, and the refusal names that tool and says that it's pinned. Its neighbors aren't moved to make room for a new hook or outline.
- **Telling tools apart** has a limit. Within a tab it's exact, and Undo brings back the same tool. But a saved plan has no ids, so in one that another tab saves, or that you open, a tool is known by its design, its hole and its place in the plan's order. If tools that are exactly alike take one another's holes, as another tab's Tidy may make them, the page can't tell which is which. Nor can it always after a tab has slept through several changes that moved that tool or one like it. A tool that another tab removes or changes, and then brings back with Undo, counts as a new one. If a tab sleeps through a tool's removal, and one that's exactly like it has taken its hole or its place in the order, that one is taken for it.
- **The balance point** is that of a flat shape that's equally thick all over, less its cut-outs, and it can't be adjusted. A tool with a heavy head may really hang at a somewhat different angle. The mark is taken to be a free pivot, and the page doesn't judge whether a hook suits a tool.
- **A mark that holds** has its limits. The tool may still settle a few millimeters, a mark on the metal is taken on trust, and the page doesn't judge whether a tool could slip off sideways. A mark within 3 mm of the balance point is refused too, since the tool would spin.
- **A mark that doesn't hold** can come only from a saved plan, which opens with nothing moved if the mark is inside the outline or within 15 mm of it. Rules 1 to 3 take that tool to hang where it's shown. It can be moved, changed, copied and tidied, but the tracer won't hang it until its mark holds.
- **A photo has no scale,** so each new one needs the tool's length, in whole millimeters.
- **Sizes.** Holes are an inch apart. The four hooks and the twenty tools have typical sizes, and not any maker's, so compare them with yours. Nothing can hang inside another tool's cut-out.
- **Keeping a job together** is a help and not a rule. A tool that's more than 100 mm from its job's main group is allowed, but gets a round yellow warning and a button that brings it back.
- **A plan that breaks a rule,** as one edited by hand might, is refused whole. A reason that's about a tool starts with that tool's name.

## Known limits

- A pinch can move a tool or block holes, and a thin tool is hard to trace on a phone.
- A photo that the browser can't show is accepted.
- A narrow silhouette's caption loses the end of a long name.
- Shrinking the board forgets the blocked holes that it cuts off, and doesn't name the tools that it moves.
- One pin can make Tidy rearrange a board that it had called tidy.
- Another tab's save ends Undo, and erasing the browser's copy resets an open tab that has nothing unsaved.
- Printing straight after typing a refused number of benches uses the old number.

## What's proved

- **Rules 1 to 3 hold for every board,** however it was made, changed or loaded. At every height of its lift, a tool's outline stays 4 mm from each other outline and hook, and the lift clears its own hook's lip or ring. No outline is over an edge, allowing 0.01 mm for rounding.
- **Fixtures are kept clear.** No hook, and no outline at any height of its lift, is within 4 mm of one.
- **Hooks.** Every peg of a hook is counted, and the room that's kept for the hook reaches 4 mm past the middle of each peg and past the spot where the tool hangs.
- **Hanging a tool** is refused exactly when the place breaks a rule, and then nothing changes. Hanging or removing one tool moves no other.
- **Finding room.** A new tool lacks room only if no hole allows it. The holes to light up are exactly the allowed ones, and a search for the nearest allowed hole finds it. Where the arrow keys take a tool is only tested.
- **Pins.** A pinned tool's top left peg stays in its hole when that tool or another is hung or edited, and through tidying, resizing and changing fixtures. None of those pins or unpins a tool, and a new tool has no pin. Pinning, unpinning and removing a tool change no other pin and move nothing. When a tool is hung, a pin forbids only its own tool's move.
- **Changing the fixtures** gives exactly the ones that were asked for, and keeps the same tools, size and blocked holes. A tool that could stay doesn't move. One that moves has no allowed hole left that's nearer to its old one, and the list of moves has exactly those tools, with their old and new places. A change is never refused if every tool could stay, so renaming and removing always work.
- **Tidying and resizing** only move tools, and never lose, add or alter one. The fixtures are as they were, and each hole that's still on the board stays blocked or free. That they find a layout, and that it's a tidy one, is only tested.
- **Blocking or freeing a hole** changes no other hole, and no fixture.
- **A mark is found to hold** exactly when the hanging tool has metal at its hook or up to 8 mm straight above it, allowing a millionth of a millimeter for rounding. The list of tools that would drop has exactly those whose marks don't hold, with their names and holes.
- **The hook list** has exactly one line for each tool, with its name, job, hook and holes. Each kind of hook is bought as many times as it's on the board, for each bench.
- **Saving and opening** keep the board's size, its blocked holes, its fixtures, the number of benches and every tool's design, hole and pin. Turning those into text and back, and that a good plan opens at all, are only tested.
- **When one plan takes another's place,** a tool is only ever taken for one with the same name, job, hook and outline. That it's the right one of several, or is found at all, is only tested.
- **Naming a tool's holes** can't give an error, wherever the tool has been dragged. The rest of a drag is only tested, past each edge and corner.
- **A traced tool** has exactly the outline, cut-outs and mark that are on the tracing sheet, and entering its length scales all three alike.
- **A silhouette** is the same outline that the rules check, with all of its cut-outs. Every point of every tool and hook is in a part that's on some sheet. The cutting is proved to give parts of at most 188 by 229 mm, but that each printed part fits its sheet, at full size, is only tested.

These all have the same limits:

- **They're about a flat outline, at the angle that the page works out.** That angle, and each hook's measurements, are only tested.
- **"Allowed" and "could stay" are as the page measures.** It covers each outline with thin rectangles, which are proved to leave out no point of it, so a place that's too tight is never accepted. That they aren't much too large, nor the lift too long, is only tested, and so is its measure of which hole is nearer.
- **They stop at the functions in geometry/ and rules/.** None says that a button, a drag or the tracer picks the right tool or passes the right values, or that the answers are rightly drawn, printed or given names such as C12. Undo and sharing a plan between tabs aren't proved either.
- **Apart from naming holes, they don't rule out a panic,** which is an error that shows "Something went wrong" and abandons that step.

## What's only tested

- The balance point, the angle and the turning of an outline to that angle. The catalog's tools are compared with a slow count of their points, traced three ways up.
- That the rectangles are no more than 2.2 mm too large, so that a place isn't refused for nothing. The lift rule is also compared with a slow model that lifts the true outlines, past tools and past fixtures.
- Each hook's size, lip and seat.
- Keeping jobs together, which is compared with trying every hole, and that tidying or resizing finds a layout at all, with fixtures and pins or without. Tidy tries several, and can miss one that would fit a very full board.
- That a job's tools go beside its pinned ones, and that with nothing pinned, five layouts are as they were before pins. The Pin button, the pin's drawing and what a screen reader is told, the words of each refusal for a pin, that pins aren't printed, and that a plan from before pins opens with none.
- That room is found for the tools that a fixture lands on, that a refused change names one of them and leaves the plan alone, and that the message about them stays and goes when it should. The words of each refusal, the form's checks, and that a plan from before fixtures still opens.
- That each button changes only what it should. The saved plan is compared with a plain model after each kind of change, and so are the warnings that a tool would drop.
- Writing and reading a plan's JSON, that a good plan is never refused, undo, and what each press or key does while tracing.
- That work isn't lost: the questions before leaving, a tracing that's put aside, full storage and a tab that has missed a save. Saving is compared with a plain model, as the storage fills up and the browser's copy is saved over, damaged or erased.
- That an edit lands on its own tool, or else the tracer says why not. This is compared with a plain model, as two tabs make random changes to tools that are alike.
- That a key changes only the tool that was chosen, after each kind of tap, click and drag.
- That what's typed is used or refused. Presses, drags and printing, by finger and by mouse, are compared with pressing Enter first. The finger is Chromium's emulated one.
- The notice about a plan that can't be read, which is compared with a plain model as two tabs meet damage, changes, reloads and dismissals. That a reason names its tool.
- That "straight above" is the line from the balance point through the mark, which is compared with a walk along that line. That a tool has the length that was typed.
- Where each part goes on its sheet, and all that's drawn, printed or downloaded. The tests read back the hook list's tables and CSV, the fixtures' table, the map, and each part's window, cut-outs, pegs and join lines, and measure the fixtures, silhouettes, captions and labels in Chromium. test/printing.mjs prints the example to PDF on A4 and Letter, counts one page for each sheet, and checks that a number of benches that has just been typed reaches the paper.

## What's checked as it runs

- Tidy never leaves more tools apart from their jobs than there were. It counts them before and after, every time, and moves nothing if there would be more. The counting is only tested.
- A design's shape, such as its size and that its lines don't cross, is checked whenever it's traced or opened. Those checks are tested.
- Rule 5 is checked for each tool on the shelf as the page opens, and for a tracing before it can be hung. All twenty tools are tested to pass.
- That an outline and its cut-outs are within ten meters of their hook is checked each time that a tool is made. The limit of 800 mm keeps any tool far short of that.

## The code

In site/src, geometry/ and rules/ have no state or views, and hold all of the claims. Start at rules/board.stet. The longer proofs are in a proofs/ folder beside their code. state/ has the plan, the drag and the tracer, and views/ draws them. A tool's id means something only on one board, so state that outlasts a change keeps the tool's serial, from state/workshop.stet.

The page uses Stet's look, data table, zoomable frame, undo, uploads, icons, dialogs, toasts, tabs, menus, tooltips and shortcuts. It leaves out the combobox, since five jobs and four hooks fit plain selects, and the panes, since the side panel needs only one width. The message about moved tools isn't a toast, which the page can't take back when the plan changes, and the fixtures are a plain list beside the board, where a table's columns wouldn't fit. The tracing sheet isn't zoomable, because every press on it places a corner or the mark.
