# Hanging Tool Board

A pegboard planner for a bike repair shop. Each tool hangs at its natural angle, and a place is accepted only if every tool can still be lifted off without knocking another. It prints full-size silhouettes and a hook list, so that every bench gets the same board.

It's one web page with no server. It's written in Stet, whose pages are experimental, and it has been tried only in Chromium.

    stet run --watch    # serves it at http://127.0.0.1:8080, and needs Node 22.15 or later
    stet test           # runs the tests
    stet prove          # proves the claims
    stet release        # writes the site to site/dist

## Using it

- **Add a tool** from the shelf, or **trace your own** by clicking round it, over a photo if you like. Mark where it hangs, and it swings to rest. It goes next to the other tools for its job.
- **Drag** a tool, or select it and use the arrow keys. The holes where it fits light up, and a place that's refused says why. Escape cancels a drag, Delete removes the tool, and Ctrl+Z undoes.
- **Tidy by job** lays the whole board out afresh. **Block holes** marks those that have a screw in them or a batten behind. The button beside it sets the board's size.
- **Printout** has a map, the hooks to buy for all the benches, where each hook goes, and the silhouettes. Print at 100% on A4 or Letter, and check the ruler on a sheet.

The plan is kept in the browser, and can be downloaded and opened elsewhere. A photo isn't kept. Tracing and blocking holes need a mouse or a finger.

## The rules that it keeps

1. No two hooks share a hole.
2. Every peg lands on a hole that's on the board and isn't blocked, and no tool hangs over an edge.
3. Every tool can be lifted off while the others stay put, with 4 mm to spare from each other tool and hook.
4. The hook list matches the board exactly.

## What the brief left open

- **Lifting off** is straight up and then straight out. A tool rises by its hook's lip and 5 mm more, and from a ring holder by all that hangs below the ring and 5 mm more. That may take it above the board's top edge, so leave room under any shelf.
- **The balance point** is that of a flat shape that's equally thick all over, less its cut-outs. A tool with a heavy head may really hang at a somewhat different angle. The mark is taken to be a free pivot, and the page doesn't judge whether a hook suits a tool.
- **Sizes.** Holes are an inch apart. The four hooks and the twenty tools have typical sizes, and not any maker's, so compare them with yours. Nothing can hang inside another tool's cut-out.
- **Keeping a job together** is a help and not a rule. A tool that's more than 100 mm from its job's main group is allowed, but gets a warning and a button that brings it back.
- **A plan that breaks a rule,** as one edited by hand might, is refused whole.

## What's proved

The rules see each tool as thin rectangles. Those are proved to cover every point of its outline as it hangs, inside it or on its border, so rules 2 and 3 hold of the outline itself.

- Rules 1 to 3 hold for every board, however it was made, changed or loaded. No point of a tool's outline comes within 4 mm of another outline or hook at any height of its lift, and that lift clears its own hook's lip or ring. No point is over an edge, allowing 0.01 mm for rounding.
- A hook's pegs fill its block of holes, and the room that's kept for it reaches 4 mm past each peg's middle and its seat.
- A place is accepted exactly when the rules allow it for those rectangles. Hanging or removing one tool moves no other, and a refusal changes nothing.
- The search for a place finds an allowed one whenever there is one, and none is nearer to the hole that it was aimed at.
- The hook list has exactly one line for each tool, with its name, job, hook and holes. Each kind of hook is bought as many times as it's on the board, for each bench.
- Tidying and resizing lose no tool, add none and change none, and each hole that's still on the board stays blocked or free. Tidying never leaves more tools with a warning than there were. Blocking or freeing one hole changes no other.
- Saving and opening keep the board's size, its blocked holes, the number of benches and every tool's design and hole.
- A traced tool has exactly the outline, cut-outs and mark that are on the tracing sheet, and entering its length scales all three alike.
- A silhouette is the outline that the rules are about, with all of its cut-outs. Its parts are at most 188 by 229 mm, and every point of every tool and hook is in a part that's on some sheet.

The proofs stop at the functions in geometry/ and rules/. None says that the page calls them with the right values, or draws what they return. They also say nothing of a step that panics, which the page abandons with the plan unchanged.

## What's only tested

- The balance point, the angle and the turning of an outline to that angle. The catalog's tools are compared with a slow count of their points, traced three ways up.
- That the rectangles are no more than 2.2 mm too large, so that a place isn't refused for nothing. The lift rule is also compared with a slow model that lifts the true outlines.
- Each hook's size, lip and seat.
- Keeping jobs together, and that tidying or resizing finds a layout at all. Tidy tries several, and can miss one that would fit a very full board.
- That each button changes only what it should. The saved plan is compared with a plain model after each kind of change.
- Writing and reading a plan's JSON, that a good plan is never refused, undo, and what each press does while tracing.
- Where each part goes on its sheet, and all that's drawn, printed or downloaded. The tests read back the hook list's tables and CSV, the map, and each part's window, cut-outs, pegs and join lines, and measure the silhouettes in Chromium's print layout. Nothing tests where a printer breaks the pages.

## What's checked as it runs

- A design's shape, such as its size and that its lines don't cross, is checked whenever it's traced or opened. Those checks are tested.
- That an outline is within ten meters of its hook is checked each time that it's covered. The limit of 800 mm keeps any tool far short of that.

## The code

In site/src, geometry/ and rules/ have no state or views, and hold all of the claims. Start at rules/board.stet. The longer proofs are in a proofs/ folder beside their code. state/ has the plan, the drag and the tracer, and views/ draws them.

The page uses Stet's look, data table, zoomable frame, undo, uploads, icons, dialogs, toasts, tabs, menus, tooltips and shortcuts. It leaves out the combobox, since five jobs and four hooks fit plain selects, and the panes, since the side panel needs only one width. The tracing sheet isn't zoomable, because every press on it places a corner or the mark.
