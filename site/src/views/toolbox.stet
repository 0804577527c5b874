// The buttons that choose a tool.
import icons { Icon }
import ../rules/tools { Tool }
import ../state/hand
import ../state/session

pub view Toolbox() {
  <div class="toolbox" role="group" aria-label="Tools">
    <ToolButton tool={:scratch} label="Scratch" icon={icons.circle_dashed}>
      <span id="peepholes-left">"{session.game.peepholes_left()}"</span> " left"
    </ToolButton>
    <ToolButton tool={:fork} label="Fork" icon={icons.split}>"Try 120°"</ToolButton>
    <ToolButton tool={:mark} label="Mark" icon={icons.circle_x}>
      <span id="marks-left">"{session.game.marks_left()}"</span> " left"
    </ToolButton>
  </div>
}

view ToolButton(tool: Tool, label: Str, icon: icons.Drawing, children: view()) {
  <button
    id="tool-{tool.name}"
    class="plain {tool.name}"
    aria-pressed={hand.tool == tool}
    on.click={hand.choose(tool)}
  >
    <Icon name={icon}/>
    <strong>{label}</strong>
    <small>children()</small>
  </button>
}
