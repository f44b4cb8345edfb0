// The top of the page, with the controls that act on the whole county.
import icons { Icon }
import ./workspace

pub view Masthead() {
  <header class="masthead">
    <hgroup>
      <p class="eyebrow">"Trimming overlapping tax levies"</p>
      <h1>{workspace.county.name}</h1>
    </hgroup>
    <div class="row tools">
      <button
        class="ghost icon"
        aria-label="Undo"
        data-tip="Undo"
        disabled={not workspace.can_undo}
        on.click={workspace.undo()}
      >
        <Icon name={icons.undo_2}/>
      </button>
      <button
        class="ghost icon"
        aria-label="Redo"
        data-tip="Redo"
        disabled={not workspace.can_redo}
        on.click={workspace.redo()}
      >
        <Icon name={icons.redo_2}/>
      </button>
    </div>
  </header>
}
