import icons { Icon }
import ../state

pub view Masthead() {
  <header>
    <hgroup>
      <h1><span class="mark" aria-hidden="true"></span>"Booked but Empty"</h1>
      <p>
        "Six made-up weeks in a coworking space's six meeting rooms, weekdays from 8:00 to 18:00"
      </p>
    </hgroup>
    <button class="ghost small" on.click={state.make_up_other_weeks()}>
      <Icon name={icons.dices}/>
      "Make up other weeks"
    </button>
  </header>
}
