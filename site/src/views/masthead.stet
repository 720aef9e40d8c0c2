// The title, which dinner it is, and the buttons that apply to the whole game.
import icons { Icon }
import ../game

pub view Masthead() {
  <header class="masthead" id="masthead">
    <hgroup>
      <h1>"Nine Friends, " <em>"One Bill"</em></h1>
      <p>
        if game.evening.is_paid { "After the" } else { "The" } " {game.year.name} dinner of three"
      </p>
    </hgroup>
    <div class="tools">
      <Tool label="Undo" icon={icons.undo_2} is_enabled={game.has_begun} on.use={game.undo()}/>
      <Tool
        label="Start over"
        icon={icons.rotate_ccw}
        is_enabled={game.has_begun}
        on.use={game.confirm_restart(:whole_game)}
      />
      <Tool label="How it works" icon={icons.circle_question_mark} on.use={game.show(:help)}/>
    </div>
  </header>
}

view Tool(label: Str, icon: icons.Drawing, is_enabled: Bool = true, on.use) {
  <button class="ghost" aria-label={label} disabled={not is_enabled} on.click={on.use()}>
    <Icon name={icon}/>
    <span class="wide-only">{label}</span>
  </button>
}
