import icons { Icon }
import ./editor
import ./tools { Tool }

pub view Toolbar() {
  <div class="toolbar" role="group" aria-label="Tools">
    for tool in Tool.all {
      <button
        class="ghost"
        class.starts-group={tool is :lean_to | :door}
        aria-pressed={editor.tool == tool}
        data-tip={tool.label}
        data-tip-keys={tool.keys.upper_ascii()}
        on.click={editor.choose(tool)}
      >
        <ToolIcon tool={tool}/>
        <span>{tool.label}</span>
      </button>
    }
  </div>
}

view ToolIcon(tool: Tool) {
  match tool {
    :select => <Icon name={icons.mouse_pointer_2}/>
    :downspout => <Icon name={icons.circle_arrow_down}/>
    :high_point => <Icon name={icons.triangle}/>
    :lean_to => <RoofIcon lines="M12 9v6m-3-3 3 3 3-3"/>
    :gable => <RoofIcon lines="M2 12h20"/>
    :hip => <RoofIcon lines="M2 5l7 7-7 7M22 5l-7 7 7 7M9 12h6"/>
    :door => <Icon name={icons.door_closed}/>
    :window => <Icon name={icons.grid_2x2}/>
    :paving => <Icon name={icons.footprints}/>
  }
}

// A roof from above, which Lucide doesn't have.
view RoofIcon(lines: Str) {
  <svg class="roof-icon" viewBox="0 0 24 24" aria-hidden="true">
    <rect x="2" y="5" width="20" height="14" rx="1"/>
    <path d={lines}/>
  </svg>
}
