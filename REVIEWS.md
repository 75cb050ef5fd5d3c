# Reviews

## 2027-01-09, after pins (771dbf4)

All of this was seen in the released page, in Chromium. Each case starts from the example.

### Bugs, worst first

1. **An edit lands on another tool, or adds one, after a second tab removes some other tool.** There's no message in either case.
   - **Input:** Add a Cone wrench (K12) and duplicate it (N5). Select the one at K12, choose Edit outline, and type the name "Cone wrench 15". In a second tab, remove the Mini pump. In the first, choose Hang it.
   - **Right:** The wrench at K12 is changed, since that's the one being edited and nobody has touched it.
   - **Seen:** The one at **N5** becomes "Cone wrench 15", and K12 is as it was.
   - **With no duplicate:** Do the same to the Hammer, naming it "Mallet". The Hammer stays at B19 and a Mallet is added at J31, so the list buys 12 heavy hooks where 8 are needed. That also happens if the first tab removed the Mini pump before the edit, and the second only changes the number of benches.

2. **Dragging a tool above row A panics.** Six of the example's tools are in that row, so half a hole's slip of the mouse is enough.
   - **Input:** Press on the Screwdriver at A29 and drag it 13 pixels up, in a window 1400 pixels wide. Or drag the Hammer past the top edge.
   - **Right:** The tool follows the pointer and the place is refused with a reason, as it is past the other three edges. README.md says that "a place that's refused says why".
   - **Seen:** The tool vanishes until it's dragged back or dropped, the console has an uncaught error, and "Something went wrong." appears. The reason is still shown, and the plan is unharmed. The error stays even after a good drop, and until it's dismissed the example prints on 13 pages and not 12.

### For the owner to decide

These look deliberate, or are gaps that README.md or a claim leaves, but each could hurt a user.

- **A hook that can't be used is accepted.** The Tire lever, which hangs by a 9 mm hole, takes a Heavy hook and says "Lift 30 mm". A plain bar can be hung by a mark on its solid metal.
- **The wall above the board is taken to be clear.** The example's own Needle-nose pliers need that room: a cabinet that sits on the top edge moves them from C44 to D44. Nothing warns of it until the cabinet is entered.
- **Shrinking a board forgets blocked holes.** Resize to 47 × 24 and back, and the screws at A48 and X48 are gone, with no message. Fixtures are kept in the same case.
- **Shrinking by one inch moves 12 of the 20 tools,** and the message doesn't name them, as it does for a fixture.
- **Undo is the only way back to a replaced plan, and another tab can end it.** Clear the board, which says "Undo brings back what you had", and add a tool in a second tab. The old plan is gone, as it is after a reload.
- **An edit that's put aside becomes a second tool if the first is changed meanwhile.** Edit the Hammer's outline, put it aside, rename the Hammer and finish the tracing. The dialog still says "Edit the outline", and there are then two hammers.
- **Tidy freezes the page on a full, large board.** With 195 tools on 96 × 48 it takes 8 seconds, or 29 with nine pins, and then moves nothing. A full 48 × 24 takes under a second.

### Tried, with no bug found

- 1,500 random steps: adding, dragging, keys, typed holes, hooks, jobs, lengths, pins, Tidy, sizes, fixtures, undo and reloads. Upward drags were left out, because of bug 2. After each step, a separate model worked out the angles and checked pegs, edges, lifts and fixtures against the true outlines. No pinned tool moved, and no tool was lost.
- Plan files that were empty, cut short or old, or had a byte order mark, a repeated tool, holes off the board, huge numbers or odd names.
- Outlines of about 500 corners and up to 800 mm, duplicated, tidied and printed.
- Resizing round pins, leaving a half-typed name, bad numbers of benches, keys while a dialog or a select has the focus, and printing over the question about discarding a tracing.

Not tried: other browsers, touch, photos, full storage, and real paper or tools.
