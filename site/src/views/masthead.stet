import icons { Icon }
import uploads
import ../state

pub view Masthead() {
  <header>
    <hgroup>
      <h1><span class="mark" aria-hidden="true"></span>"Booked but Empty"</h1>
      <p>"{state.source.scope()}, weekdays from 8:00 to 18:00"</p>
    </hgroup>
    <div class="actions">
      <uploads.FileButton
        class="small"
        accept=".csv,text/csv"
        multiple={false}
        on.files={for file in value { state.open_file(file) }}
      >
        <Icon name={icons.folder_open}/>
        "Open records"
      </uploads.FileButton>
      <button class="ghost small" on.click={state.save_file()}>
        <Icon name={icons.download}/>
        "Save records"
      </button>
      <button class="ghost small" on.click={state.make_up_other_weeks()}>
        <Icon name={icons.dices}/>
        "Make up other weeks"
      </button>
    </div>
  </header>
}
