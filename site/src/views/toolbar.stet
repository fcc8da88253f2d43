// The switches beside the title.
import icons { Icon }
import ../state/settings

pub view Toolbar() {
  <div class="row" style.gap="0" style.flex-wrap="nowrap">
    <Tool
      label="Show ribbons"
      aria-pressed={settings.shows_ribbons}
      on.click={settings.toggle_ribbons()}
    >
      <Icon name={icons.spline}/>
    </Tool>
    <Tool label="Sound" aria-pressed={settings.has_sound} on.click={settings.toggle_sound()}>
      <Icon name={if settings.has_sound { icons.volume_2 } else { icons.volume_x }}/>
    </Tool>
  </div>
}

view Tool(label: Str, children: view(), ...button) {
  <button class="ghost icon" aria-label={label} data-tip={label} ...>children()</button>
}
