// The top of the page, with the controls that act on the whole county.
import icons { Icon }
import uploads { FileButton }
import ./examples
import ./filing
import ./workspace

pub view Masthead() {
  <header class="masthead">
    <hgroup>
      <p class="eyebrow">"Trimming overlapping tax levies"</p>
      <h1>{workspace.county.name}</h1>
    </hgroup>
    <div class="row tools">
      <button
        class="ghost icon"
        aria-label="Undo"
        data-tip="Undo"
        disabled={not workspace.can_undo}
        on.click={workspace.undo()}
      >
        <Icon name={icons.undo_2}/>
      </button>
      <button
        class="ghost icon"
        aria-label="Redo"
        data-tip="Redo"
        disabled={not workspace.can_redo}
        on.click={workspace.redo()}
      >
        <Icon name={icons.redo_2}/>
      </button>
      <button class="ghost" on.click={filing.start_with(examples.blank())}>
        <Icon name={icons.file_plus}/>"New"
      </button>
      <button class="ghost" on.click={filing.start_with(examples.alder_county())}>
        <Icon name={icons.landmark}/>"Example"
      </button>
      <FileButton
        class="ghost"
        accept=".json"
        multiple={false}
        on.files={for file in value { filing.open(file) }}
      >
        <Icon name={icons.folder_open}/>"Open"
      </FileButton>
      <button class="ghost" on.click={filing.download_county()}>
        <Icon name={icons.download}/>"Save a copy"
      </button>
    </div>
  </header>
}
