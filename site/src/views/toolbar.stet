// The small buttons beside the title.
import icons { Icon }
import ../state/chimes
import ../state/commands { Command }

pub view Toolbar() {
  <div class="toolbar">
    <Tool command={:undo}><Icon name={icons.undo_2}/></Tool>
    <Tool command={:redo}><Icon name={icons.redo_2}/></Tool>
    <Tool command={:share}><Icon name={icons.link}/></Tool>
    <Tool command={:save}><Icon name={icons.download}/></Tool>
    <Tool command={:sound} is_on={chimes.is_on}>
      <Icon name={if chimes.is_on { icons.volume_2 } else { icons.volume_x }}/>
    </Tool>
    <Tool command={:help}><Icon name={icons.circle_question_mark}/></Tool>
  </div>
}

view Tool(command: Command, is_on: Bool? = none, children: view()) {
  <button
    class="ghost icon"
    aria-label={command.label}
    aria-pressed={is_on}
    data-tip={command.label}
    disabled={not commands.is_available(command)}
    on.click={commands.run(command)}
  >
    children()
  </button>
}
