// The page's name, and the controls that act on the whole ranch.
import icons { Icon }
import ../state
import ./ranch_menu { RanchMenu }

pub view TopBar() {
  <header class="top-bar">
    <Blossom/>
    <hgroup>
      <p>"Shares in the Family Ranch"</p>
      <h1>{state.ranch.name}</h1>
    </hgroup>
    <div class="row controls screen-only">
      <button
        class="ghost icon"
        aria-label="Undo"
        data-tip="Undo"
        disabled={not state.can_undo}
        on.click={state.go_back()}
      >
        <Icon name={icons.undo_2}/>
      </button>
      <button
        class="ghost icon"
        aria-label="Redo"
        data-tip="Redo"
        disabled={not state.can_redo}
        on.click={state.go_forward()}
      >
        <Icon name={icons.redo_2}/>
      </button>
      <RanchMenu/>
    </div>
  </header>
}

// An almond blossom.
view Blossom() {
  <svg class="blossom" viewBox="-32 -32 64 64" aria-hidden="true">
    for petal in 0..5 {
      <g transform="rotate({petal * 72})">
        <path class="petal" d="M0 0C-15 -8 -15 -27 -4 -30L0 -27L4 -30C15 -27 15 -8 0 0Z"/>
        <path class="stamen" d="M0 0V-14M0 0L6 -9"/>
        <circle cy="-14" r="1.8"/>
        <circle cx="6" cy="-9" r="1.5"/>
      </g>
    }
    <circle class="heart" r="4"/>
  </svg>
}
