// The charts by room and by group size. Each row is a button that filters the rest of the page.
import ../figures
import ../report/filter { GroupSize }
import ../report/ledger { Ledger }
import ../state
import ./panel { Panel }
import ./use_bar { UseBar }
import ./words { failed_searches, duration }

pub view ByRoom() {
  live full = longest(figures.by_room)

  <Panel
    id="rooms"
    title="By room"
    hint="Click a room to filter. A search counts for each room that fits it."
  >
    <div class="rows with-rescues" class.has-choice={state.filter.room is not none}>
      <Headings><span>"Rescued here"</span></Headings>
      for i, room in state.building.rooms {
        <Row
          title={room.title}
          detail={words.seats(room)}
          ledger={figures.by_room[i]}
          rescued={figures.scenario.count_rescued(figures.by_room[i].searches, room)}
          full={@full}
          is_chosen={state.filter.room == room}
          on.choose={state.toggle_room(room)}
        />
      }
    </div>
  </Panel>
}

pub view BySize() {
  live full = longest(figures.by_size)

  <Panel
    id="sizes"
    title="By group size"
    hint="Click a size to filter. Vacant time belongs to no group."
  >
    <div class="rows" class.has-choice={state.filter.size is not none}>
      <Headings/>
      for i, size in GroupSize.all key size {
        <Row
          title={size.title}
          ledger={figures.by_size[i]}
          full={@full}
          is_chosen={state.filter.size == size}
          on.choose={state.toggle_size(size)}
        />
      }
    </div>
  </Panel>
}

fn longest(ledgers: [Ledger]) -> Int { ledgers.map(ledger => ledger.tally().total()).max() else 0 }

view Headings(children: view() = view() {}) {
  <div class="headings" aria-hidden="true">
    <span>"Booked but empty"</span>
    <span>"Failed searches"</span>
    children()
  </div>
}

view Row(
  title: Str,
  detail: Str = "",
  ledger: Ledger,
  rescued: Int? = none,
  full: Int,
  is_chosen: Bool,
  on.choose,
) {
  live tally = ledger.tally()
  live empty = duration(@tally.booked_but_empty())
  live rescues = rescued.map(count => ", {count} rescued here") else ""

  <button
    class="plain bar-row"
    aria-label={title}
    aria-description="{@empty} booked but empty, {failed_searches(ledger.searches.size)}{@rescues}"
    aria-pressed={is_chosen}
    on.click={on.choose()}
  >
    <span class="title">{title} " " <small>{detail}</small></span>
    <UseBar tally={@tally} full={full}/>
    <span class="empty-time">{@empty}</span>
    <span class="failed">"{ledger.searches.size}"</span>
    if rescued is some(count) { <span class="rescued">"{count}"</span> }
  </button>
}
