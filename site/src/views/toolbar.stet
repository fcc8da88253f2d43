// The buttons beside the title.
import icons { Icon }
import ../state/commands
import ../state/settings

pub view Toolbar() {
  <div class="tools">
    <Tool
      label="Show ribbons"
      aria-pressed={settings.shows_ribbons}
      on.click={settings.toggle_ribbons()}
    >
      <Icon name={icons.spline}/>
    </Tool>
    <Tool label="Sound" aria-pressed={settings.has_sound} on.click={settings.toggle_sound()}>
      <Icon name={if settings.has_sound { icons.volume_2 } else { icons.volume_x }}/>
    </Tool>
    <Tool label="How to play" on.click={commands.open_help()}>
      <Icon name={icons.circle_question_mark}/>
    </Tool>
  </div>
}

view Tool(label: Str, children: view(), ...button) {
  <button class="ghost icon" aria-label={label} data-tip={label} ...>children()</button>
}
