import icons { Icon }
import uploads
import widgets/menus
import ../rules/example { example }
import ../rules/study { Study }
import ../rules/town { town }
import ../state/files
import ../state/typing { StudyInput }
import ../state/workspace
import ./help { Help }

pub view TopBar() {
  var shows_help = false

  <header>
    <h1><span class="logo"><Icon name={icons.zap}/></span>"Which Breaker Trips First"</h1>
    <StudyInput
      class="title"
      aria-label="Study title"
      value={workspace.study.title}
      stored={workspace.study.title}
      on.change={
        if not value.is_blank() {
          workspace.set_study(Study { ..workspace.study, title: value.trim() })
        }
      }
    />
    <div class="tools">
      <HistoryButtons/>
      <FileButtons/>
      <button class="ghost" aria-label="How it works" on.click={@shows_help = true}>
        <Icon name={icons.book_open}/><span class="wide-only">"How it works"</span>
      </button>
    </div>
    if workspace.is_unreadable {
      <p class="alert warning">
        "The study saved in this browser couldn't be read, so this is the example. "
        "Your next edit replaces it. "
        <button class="link" on.click={files.download_unreadable()}>"Download its text"</button>
      </p>
    }
    if @shows_help { <Help on.close={@shows_help = false}/> }
  </header>
}

view HistoryButtons() {
  <button
    class="ghost icon"
    aria-label="Undo"
    data-tip="Undo"
    disabled={not workspace.can_undo}
    on.click={workspace.undo_change()}
  >
    <Icon name={icons.undo_2}/>
  </button>
  <button
    class="ghost icon"
    aria-label="Redo"
    data-tip="Redo"
    disabled={not workspace.can_redo}
    on.click={workspace.redo_change()}
  >
    <Icon name={icons.redo_2}/>
  </button>
}

view FileButtons() {
  <menus.Menu class="ghost">
    view label() { "New" }
    <menus.MenuItem on.click={files.ask_to_switch(Study.blank())}>"Blank study"</menus.MenuItem>
    <menus.MenuItem on.click={files.ask_to_switch(example())}>"Example study"</menus.MenuItem>
    <menus.MenuItem on.click={files.ask_to_switch(town())}>"Town study"</menus.MenuItem>
  </menus.Menu>
  <uploads.FileButton
    class="ghost"
    accept=".json"
    multiple={false}
    on.files={for file in value { files.open(file) }}
  >
    "Open"
  </uploads.FileButton>
  <button class="ghost" on.click={files.download()}>"Download"</button>
  <button class="ghost" on.click={files.download_sheet()}>"Settings sheet"</button>
}
