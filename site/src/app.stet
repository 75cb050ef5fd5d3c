import ./rules/catalog
import ./rules/tool { Tool }
import ./views/tool_picture { Thumbnail }

view Page() {
  <main class="row">
    for design in catalog.designs key design.name {
      tool = Tool(design) catch _ { continue }
      <Thumbnail tool={Frozen.of(tool)}/>
    }
  </main>
}
