import icons { Icon }
import uploads
import ../rules/hours { clock_text, closes, opens }
import ../state

pub view Masthead() {
  <header>
    <hgroup>
      <h1><span class="mark" aria-hidden="true"></span>"Booked but Empty"</h1>
      <p>"{state.source.scope()}, weekdays from {clock_text(opens)} to {clock_text(closes)}"</p>
    </hgroup>
    <div class="actions">
      <uploads.FileButton
        class="small"
        accept=".csv,text/csv"
        multiple={false}
        on.files={for file in value { state.open_file(file) }}
      >
        <Icon name={icons.folder_open}/>
        "Open records"
      </uploads.FileButton>
      <button class="ghost small" on.click={state.save_file()}>
        <Icon name={icons.download}/>
        "Save records"
      </button>
      <button class="ghost small" on.click={state.make_up_other_weeks()}>
        <Icon name={icons.dices}/>
        "Make up other weeks"
      </button>
    </div>
  </header>
}
