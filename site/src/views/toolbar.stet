// The tools to paint with.
import icons { Icon }
import ../brush { Tip, Tool }
import ../painter
import ../project
import ../rules/ground { Rock }

pub view Toolbar() {
  <div class="toolbar">
    <div class="group" role="group" aria-label="Tools">
      for rock in Rock.all {
        if rock == :air { continue }
        <ToolButton tool={:paint(rock)} aria-label={rock.label} data-tip={rock.label}>
          <span class="swatch" data-rock={rock}></span>
          <Caption rock={rock}/>
        </ToolButton>
      }
      <ToolButton tool={:surface} data-tip="Draw hills and valleys">
        <Icon name={icons.mountain}/>"Surface"
      </ToolButton>
      <ToolButton tool={:inspect} data-tip="Look at a block without painting it">
        <Icon name={icons.search}/>"Inspect"
      </ToolButton>
    </div>
    <div class="group" role="group" aria-label="Brush size">
      for tip in Tip.all {
        <button
          class="ghost icon"
          aria-label={tip.label}
          data-tip={tip.label}
          aria-pressed={painter.brush.tip == tip}
          disabled={painter.brush.tool is not :paint(_)}
          on.click={painter.pick_tip(tip)}
        >
          <span class="tip" style.width="{3 + tip.width * 3}px"></span>
        </button>
      }
    </div>
  </div>
}

view ToolButton(tool: Tool, children: view(), ...button) {
  <button
    class="ghost"
    aria-pressed={painter.brush.tool == tool}
    on.click={painter.pick_tool(tool)}
    ...
  >
    children()
  </button>
}

view Caption(rock: Rock) {
  if rock.is_ore() {
    <span>"{project.mine.terms.grade(rock)}%"<span class="roomy">" ore"</span></span>
  } else if rock == :waste {
    "Waste"
  } else {
    {rock.label}
  }
}
