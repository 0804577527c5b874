// The title, and the way to the other plates.
import icons { Icon }
import ../rules/plates { level_of, plate_count }
import ../state/session
import ./cabinet { Cabinet }

pub view Header(on.help) {
  var is_choosing = false

  <header>
    <h1>"Peepholes " <span>"on a Soap Film"</span></h1>
    <nav aria-label="Plates">
      <Step to={session.number - 1} label="Previous plate" icon={icons.chevron_left}/>
      <button class="ghost current" aria-haspopup="dialog" on.click={@is_choosing = true}>
        <Icon name={icons.layout_grid}/>
        <strong>"Plate {session.number}"</strong>
        <small>{level_of(session.number).title}</small>
      </button>
      <Step to={session.number + 1} label="Next plate" icon={icons.chevron_right}/>
      <button class="ghost icon" aria-label="How to play" on.click={on.help()}>
        <Icon name={icons.circle_question_mark}/>
      </button>
    </nav>
  </header>
  if @is_choosing { <Cabinet on.close={@is_choosing = false}/> }
}

view Step(to: Int, label: Str, icon: icons.Drawing) {
  <button
    class="ghost icon"
    aria-label={label}
    disabled={not (1 <= to <= plate_count)}
    on.click={session.open(to)}
  >
    <Icon name={icon}/>
  </button>
}
