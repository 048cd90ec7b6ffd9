// The part of the heat map that the pointer and the arrow keys draw a brush on.
import ../report/brush { Brush, Cell, hour_count }
import ../rules/calendar { Weekday }
import ../state

// The charts follow a drag as it goes, so `before` is kept in case it's called off.
data Drag { pointer: Int, anchor: Cell, before: Brush?, has_moved: Bool = false }

pub view Brushable(children: view(), ...div) {
  var drag: Drag? = none

  fn start(event: PointerEvent) {
    if event.button != 0 or @drag is not none { return }
    anchor = cell_under(event)
    @drag = Drag { pointer: event.id, anchor, before: state.filter.brush }
    state.set_brush(Brush.on(anchor))
  }

  fn follow(event: PointerEvent) {
    if edit @drag is some(drag) and drag.pointer == event.id {
      tip = cell_under(event)
      if tip != drag.anchor { drag.has_moved = true }
      state.set_brush(Brush { anchor: drag.anchor, tip })
    }
  }

  // A click on the one cell that's brushed takes the brush away.
  fn finish(event: PointerEvent) {
    if @drag is some(drag) and drag.pointer == event.id {
      if not drag.has_moved and drag.before == Brush.on(drag.anchor) { state.set_brush(none) }
      @drag = none
    }
  }

  // Puts back the brush that there was before the drag, or clears it if there's no drag.
  fn call_off() {
    state.set_brush(@drag?.before)
    @drag = none
  }

  <div
    role="group"
    tabindex="0"
    aria-label="Hours of the week"
    aria-description="The arrow keys choose an hour, Shift extends the choice, and Escape clears it."
    on.pointerdown={start(event)}
    on.pointermove={follow(event)}
    on.pointerup={finish(event)}
    on.pointercancel={if @drag?.pointer == event.id { call_off() }}
    on.keydown={if event.key == "Escape" { call_off() } else if @drag is none { nudge(event) }}
    ...
  >
    children()
  </div>
}

fn cell_under(event: PointerEvent) -> Cell {
  row = event.y / event.height * F64(Weekday.all.size)
  column = event.x / event.width * F64(hour_count)
  Cell.nearest(row.to_int_clamped(0, Weekday.all.size), column.to_int_clamped(0, hour_count))
}

fn nudge(event: KeyEvent) {
  // With one of these held, an arrow is the browser's own shortcut.
  if event.alt or event.ctrl or event.meta { return }
  (down, right) = step_for(event.key) else return
  event.prevent_default()
  brush = state.filter.brush else return state.set_brush(Brush.on(Cell.nearest(0, 0)))
  tip = Cell.nearest(brush.tip.row() + down, brush.tip.column() + right)
  state.set_brush(Brush { anchor: if event.shift { brush.anchor } else { tip }, tip })
}

table step_for(key: Str) -> (Int, Int)? {
  "ArrowUp"    => (-1, 0)
  "ArrowDown"  => (1, 0)
  "ArrowLeft"  => (0, -1)
  "ArrowRight" => (0, 1)
  else         => none
}
