// The tools that can be added with one click.
import ../rules/plan
import ../state/workshop
import ./tool_picture { Thumbnail }

var tools = plan.catalog_tools()

pub view Shelf() {
  <section class="shelf" aria-label="Add a tool">
    <h2>"Add a tool"</h2>
    <div class="choices">
      for tool in @tools key tool.design.name {
        <button
          class="plain choice"
          aria-label="Add {tool.design.name}"
          on.click={workshop.add(tool)}
        >
          <span class="drawing"><Thumbnail tool={tool}/></span>
          {tool.design.name}
        </button>
      }
    </div>
  </section>
}
