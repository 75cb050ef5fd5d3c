// The tool that's being traced or edited. The board knows nothing of it until it's hung.
import extra/undo as undoing
import widgets/toasts
import ../geometry/point { Point }
import ../rules/design { Flaw, Grip, Job }
import ../rules/hook { Hook }
import ../rules/tool { Held, Tool }
import ../rules/tracing as tracings { CornerId, Tracing }
import ./commands
import ./serials { Serial }
import ./workshop

pub table Step | label: Str {
  outline      | "1. Trace the outline"
  mark         | "2. Mark where it hangs"
}

pub data Details { name: Text = "", job: Job = :general, hook: Hook = :peg }

// The tool on the board that's being edited, as it was when the edit began.
data Original { serial: Serial, tool: Frozen<Tool> }

// A press that's still down, and the tracing as it was before it. It becomes a drag once it has
// gone further than `slack`, so that a shaky click on a corner doesn't move it.
data Press { pointer_id: Int, before: Tracing, start: Point, slack: F64 }

// The tracer is modal, so a tracing has to be put aside while room is made for it on the board.
type Presence = closed | open | put_aside

var presence = Presence.closed
pub var details = Details {}
pub var step = Step.outline
pub var tracing: Tracing = Tracing {}
pub var active_corner: CornerId? = none
var original: Original? = none
var current_press: Press? = none
var history = undoing.History<Tracing>.new()

pub live is_open = @presence == :open
pub live is_put_aside = @presence == :put_aside
pub live is_editing = @original is not none
pub live is_pressing = @current_press is not none
pub live can_undo = @history.can_undo()
pub live needs_length = @tracing.needs_length

// The id of the tool that's being edited, for as long as it's known to be there and unchanged.
live edited_id: Int? = find_original()

// Otherwise this has its name, and the tracing can only be added as a new tool.
pub live lost_name: Text? = if @edited_id is none { @original?.tool.design.name } else { none }

fn find_original() -> Int? {
  edited = try @original
  id = try workshop.version.id_of(edited.serial)
  if workshop.board.places[id].tool == edited.tool { id } else { none }
}

// Whether closing the tracer, or the page, would lose anything.
pub live has_work = @presence != :closed and (@can_undo or @details != first_details())

// Opens the tracer on a tool that's on the board, or with none on a blank sheet. A tracing that was
// put aside comes back instead.
pub fn open(id: Int?) {
  if not @is_put_aside {
    start(id)
  } else if id is not none {
    toasts.show("This is the tracing that you put aside. Hang it or discard it first.")
  }

  @presence = :open
}

fn start(id: Int?) {
  @original = original_of(id)
  @details = first_details()
  @tracing = if @original is some(found) { Tracing.of(found.tool.design) } else { Tracing {} }
  @step = if @is_editing { :mark } else { :outline }
  (@active_corner, @current_press) = (none, none)
  @history.clear()
}

fn original_of(id: Int?) -> Original? {
  found = try id
  Original {
    serial: try workshop.version.serial_of(found),
    tool: (try workshop.board.places.get(found)).tool,
  }
}

pub fn close() { @presence = :closed }

pub fn put_aside() {
  cancel_press()
  @presence = :put_aside
}

pub fn set_name(name: Str) { @details.name = name }
pub fn set_job(job: Job) { @details.job = job }
pub fn set_hook(hook: Hook) { @details.hook = hook }

fn first_details() -> Details {
  drawn = (@original else return Details {}).tool.design
  Details { name: drawn.name, job: drawn.job, hook: drawn.hook }
}

pub fn go_to(chosen: Step) {
  change(it => it.close())
  @step = chosen
}

pub fn press(pointer_id: Int, spot: Point, reach: F64) {
  if @is_pressing { return }
  @current_press = Press { pointer_id, before: @tracing, start: spot, slack: reach / 2.0 }
  match @step {
    :outline => @active_corner = @tracing.press(spot, reach)
    :mark => @tracing.mark = spot
  }
}

pub fn follow(pointer_id: Int, spot: Point) {
  edit down = @current_press else return
  if down.pointer_id != pointer_id or spot.distance_to(down.start) < down.slack { return }
  down.slack = 0.0
  match @step {
    :outline => @tracing.move_corner(@active_corner else return, spot)
    :mark => @tracing.mark = spot
  }
}

// A press and all of its dragging are one step to undo.
pub fn release(pointer_id: Int) {
  if @current_press?.pointer_id != pointer_id { return }
  before = (@current_press.take() else return).before
  if before != @tracing { @history.record(before) }
  if @tracing.has_outline() and not before.has_outline() { go_to(:mark) }
}

pub fn cancel_press() {
  @tracing = (@current_press.take() else return).before
  @active_corner = none
}

pub fn remove_corner() {
  corner = @active_corner else return
  change(it => it.remove_corner(corner))
}

pub fn set_length(length: F64) { change(it => it.set_length(length)) }
pub fn set_photo(file: File) { change(it => it.set_photo(file)) }

fn change(make_change: fn(edit Tracing)) {
  (@current_press, @active_corner) = (none, none)
  @history.change(edit @tracing, it => make_change(edit it))
}

pub fn undo() {
  (@current_press, @active_corner) = (none, none)
  @history.undo(edit @tracing)
  if @tracing.is_open or not @tracing.has_outline() { @step = :outline }
}

// How far the tracing has got.
pub type Progress = no_outline | no_length | flawed(Flaw) | no_mark | ready(Held)

pub fn progress() -> Progress {
  if not @tracing.has_outline() or @tracing.is_open { return :no_outline }
  if @needs_length { return :no_length }
  name = if @details.name.is_blank() { "Traced tool" } else { @details.name.trim() }
  grip = @original?.tool.design.grip else Grip {}
  drawn = @tracing.design(name, @details.job, @details.hook, grip) else {
    _ = design.weigh(@tracing.outline(), @tracing.cutouts()) catch flaw { return :flawed(flaw) }
    return :no_mark
  }

  tool = Tool(drawn) catch flaw { return :flawed(flaw) }
  if tool.is_held { :ready(Held { tool: Frozen.of(tool) }) } else { :flawed(:mark_in_the_air) }
}

// The tracer stays open if there's no room, so that the work isn't lost.
pub fn hang(held: Held) {
  is_hung = match @edited_id {
    some(id) => commands.replace_tool(id, held.tool)
    none => commands.add(held.tool)
  }

  if is_hung { close() }
}
