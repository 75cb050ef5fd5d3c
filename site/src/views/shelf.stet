// The tools that can be added with one click.
import icons { Icon }
import ../rules/plan
import ../state/commands
import ../state/tracer
import ./tool_picture { Thumbnail }

var tools = plan.catalog_tools()

pub view Shelf() {
  <section class="shelf" aria-label="Add a tool">
    <h2>"Add a tool"</h2>
    <div class="choices">
      <button class="plain choice own" on.click={tracer.open(none)}>
        <span class="drawing"><Icon name={icons.pen_tool}/></span>
        if tracer.is_put_aside { "Finish your tracing" } else { "Trace your own" }
      </button>
      for tool in @tools key tool.design.name {
        <button
          class="plain choice"
          aria-label="Add {tool.design.name}"
          on.click={commands.add(tool)}
        >
          <span class="drawing"><Thumbnail tool={tool}/></span>
          {tool.design.name}
        </button>
      }
    </div>
  </section>
}
