// The traced tool on a hook, swinging from the way that it was drawn until it comes to rest.
import ../rules/tool { Tool }
import ./hook_picture { HookTip, HookWire }
import ./tool_picture { PlumbLine, ToolPicture, pair }

pub view SwingPreview(tool: Frozen<Tool>, is_still: Bool) {
  live margin = tool.footprint.size().length() * 0.08
  live corner = tool.footprint.corner() - @margin
  live size = tool.footprint.size() + 2.0 * @margin

  <svg role="img" aria-label="How it hangs" viewBox="{@corner.x} {@corner.y} {@size.x} {@size.y}">
    <HookWire hook={tool.design.hook}/>
    <g
      key={pair(tool.design.mark)}
      class.settling={not is_still}
      style.--from="{-tool.angle}deg"
      style.animation-duration="{tool.swing_seconds * 3.0}s"
    >
      <ToolPicture tool={tool}/>
      <PlumbLine depth={tool.balance_depth} radius={@margin / 3.0}/>
    </g>
    <HookTip hook={tool.design.hook}/>
  </svg>
}
