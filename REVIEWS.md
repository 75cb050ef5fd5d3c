# Reviews

## 2027-01-09, after pins (771dbf4)

All of this was seen in the released page, in Chromium. Each case starts from the example.

### Bugs, worst first

1. **An edit lands on another tool, or adds one, after a second tab removes some other tool.** There's no message in either case.
   - **Input:** Add a Cone wrench (K12) and duplicate it (N5). Select the one at K12, choose Edit outline, and type the name "Cone wrench 15". In a second tab, remove the Mini pump. In the first, choose Hang it.
   - **Right:** The wrench at K12 is changed, since that's the one being edited and nobody has touched it.
   - **Seen:** The one at **N5** becomes "Cone wrench 15", and K12 is as it was.
   - **With no duplicate:** Do the same to the Hammer, naming it "Mallet". The Hammer stays at B19 and a Mallet is added at J31, so the list buys 12 heavy hooks where 8 are needed. That also happens if the first tab removed the Mini pump before the edit, and the second only changes the number of benches.

2. **Dragging a tool above row A panics.** Six of the example's tools are in that row, so half a hole's slip of the mouse is enough.
   - **Input:** Press on the Screwdriver at A29 and drag it 13 pixels up, in a window 1400 pixels wide. Or drag the Hammer past the top edge.
   - **Right:** The tool follows the pointer and the place is refused with a reason, as it is past the other three edges. README.md says that "a place that's refused says why".
   - **Seen:** The tool vanishes until it's dragged back or dropped, the console has an uncaught error, and "Something went wrong." appears. The reason is still shown, and the plan is unharmed. The error stays even after a good drop, and until it's dismissed the example prints on 13 pages and not 12.

### For the owner to decide

These look deliberate, or are gaps that README.md or a claim leaves, but each could hurt a user.

- **A hook that can't be used is accepted.** The Tire lever, which hangs by a 9 mm hole, takes a Heavy hook and says "Lift 30 mm". A plain bar can be hung by a mark on its solid metal.
- **The wall above the board is taken to be clear.** The example's own Needle-nose pliers need that room: a cabinet that sits on the top edge moves them from C44 to D44. Nothing warns of it until the cabinet is entered.
- **Shrinking a board forgets blocked holes.** Resize to 47 × 24 and back, and the screws at A48 and X48 are gone, with no message. Fixtures are kept in the same case.
- **Shrinking by one inch moves 12 of the 20 tools,** and the message doesn't name them, as it does for a fixture.
- **Undo is the only way back to a replaced plan, and another tab can end it.** Clear the board, which says "Undo brings back what you had", and add a tool in a second tab. The old plan is gone, as it is after a reload.
- **An edit that's put aside becomes a second tool if the first is changed meanwhile.** Edit the Hammer's outline, put it aside, rename the Hammer and finish the tracing. The dialog still says "Edit the outline", and there are then two hammers.
- **Tidy freezes the page on a full, large board.** With 195 tools on 96 × 48 it takes 8 seconds, or 29 with nine pins, and then moves nothing. A full 48 × 24 takes under a second.

### Tried, with no bug found

- 1,500 random steps: adding, dragging, keys, typed holes, hooks, jobs, lengths, pins, Tidy, sizes, fixtures, undo and reloads. Upward drags were left out, because of bug 2. After each step, a separate model worked out the angles and checked pegs, edges, lifts and fixtures against the true outlines. No pinned tool moved, and no tool was lost.
- Plan files that were empty, cut short or old, or had a byte order mark, a repeated tool, holes off the board, huge numbers or odd names.
- Outlines of about 500 corners and up to 800 mm, duplicated, tidied and printed.
- Resizing round pins, leaving a half-typed name, bad numbers of benches, keys while a dialog or a select has the focus, and printing over the question about discarding a tracing.

Not tried: other browsers, touch, photos, full storage, and real paper or tools.

## 2027-01-09, a second look (85a0b69)

The code hasn't changed since the review above. This one is mostly about touch, photos, storage and printing. All of it was seen in the released page, in headless Chromium, and each case starts from the example. "By touch" means Chromium's emulated touch screen, at 1180 × 820.

### Bugs, worst first

1. **By touch, a typed length or name is thrown away, and the tool is hung at the wrong size.** There's no message, and the same steps with a mouse are right.
   - **Input:** Tap the Hammer, Edit outline, and "1. Trace the outline". Type 330 as its length, without Enter. Drag its lowest corner 10 pixels down with a finger, and tap Hang it.
   - **Right:** It's 337 mm long, as with a mouse: the 330 that was typed, and the drag.
   - **Seen:** The field goes back to **287**, and it's hung and saved at that length, which is 50 mm short. A new bar that's traced at 243 mm and typed as 150 is likewise hung at 247, and not 153.
   - **A name:** Tap the Hammer, type "mallet" as its name, and tap the Hacksaw. It's still "Hammer". Tapping the bare board loses a name too.
   - **Printing loses a length too, with no touch:** Edit the Hammer's outline, type 330, press Ctrl+P and print. "Finish your tracing" brings it back with 281.

2. **After a drag by touch, Delete removes a different tool from the selected one.** It takes a touch screen with a keyboard, as on many laptops.
   - **Input:** Tap the Hammer. Drag the Mini pump a few holes left with a finger, so that it's the selected tool and the side panel shows it. Press Delete.
   - **Right:** The Mini pump is removed, as it is with a mouse.
   - **Seen:** The **Hammer** is removed, with no message, and the pump stays. The down arrow likewise moves the Hammer to C19. Undo brings the Hammer back, if it's missed in time.

3. **A tab whose save has failed stops saving once another tab saves, though there's room again.**
   - **Input:** Add a Hammer. Fill the site's local storage with other keys, add a Cone wrench, and dismiss "Your changes couldn't be saved on this device." Remove those keys. Open a second tab, and add Scissors there. In the first tab, add two Hex keys, and reload.
   - **Right:** README.md says that "a change in a tab that has missed another tab's save isn't made, and the newer plan is shown". At the least, the page has to say that the Hex keys aren't saved.
   - **Seen:** The first tab never shows the Scissors. It hangs both Hex keys, saves neither and shows no message. The browser does ask before the reload, after which the wrench and both keys are gone. With one tab, saving starts again as it should.

### For the owner to decide

- **A pinch changes the plan, and doesn't zoom, if it starts on a tool or with Block holes on.** On a phone, where holes are 7 pixels apart, one pinch blocked Q22 and Q27. Another moved the Mini pump from O31 to O24.
- **A thin tool can't be traced at its own size by tapping on a phone.** At 390 pixels wide, tapping the four corners of a 12 × 200 mm bar gives two corners, since a tap near a corner selects it. The sheet can't be zoomed.
- **A photo that the browser can't show is accepted.** A file with a HEIC header, the format that iPhones use, gives a broken-picture sign and no reason. The squares go too, while the advice still says "Each square is 10 mm."
- **A narrow silhouette's caption loses the end of its name,** which is where a size usually is. A set of wrenches all print as "Combination wrench …", so only their holes tell them apart.
- **Erasing the browser's copy wipes an open tab too.** After `localStorage.clear()` in a second tab, the first shows the example, with no message and nothing to undo. A copy that's merely damaged leaves an open tab its plan.

### Seen, but not confirmed

Type 12 as the number of benches, and press Ctrl+P without leaving the field. The printout still buys hooks "For 4 benches". A real print dialog takes the focus, which may apply the number in time, and there was none here to try.

### Tried, with no bug found

- Tracing over a photo, by mouse and by touch, with the length entered before or after the mark, and put aside in between. An SVG with a script in it, as the photo.
- Full storage in one tab, storage that's denied, going back to a page that missed a save, and opening the same file twice.
- Printing to PDF in dark mode, from a phone's width, from a tall board, and over a toast, a menu or a tooltip. With 81 tools, the sheet that was measured is at full size. The notice of a failed save adds one blank page.
- 480 small tools on 96 × 48, with no pins. Loading, adding, Tidy and printing each took under two seconds, and the hook list had every line.
- Pressing on every part of each of the example's tools, double-clicking Hang it in seven sizes of window, and keys in the tracer after its focused button is disabled.

Not tried: other browsers, a real touch screen or print dialog, a screen reader, and real paper or tools.
