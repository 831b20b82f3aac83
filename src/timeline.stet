// Draws passages as bars on one time scale, so that an overlap can be seen.
import unicode
import extra/term_ui as ui
import extra/tui { Run }
import ./clock
import ./conflicts { Passage }
import ./schedule { Schedule }
import ./styles

pub const legend = "+ cross   ━ passing   ▓ conflict"

const name_width = 16
const times_width = 17

// The minutes from `start` up to `end`, spread over `width` columns.
data Scale { start: Int, end: Int, width: Size } where start < end

// The columns that show any part of these minutes.
fn Scale.covers(self, column: Int, from: Int, to: Int) -> Bool {
  @column_of(from) <= column < ((to - @start) * @width).ceil_div(@end - @start)
}

fn Scale.column_of(self, time: Int) -> Int { (time - @start) * @width / (@end - @start) }

pub fn show(schedule: Schedule, passages: [Passage], columns: Size) {
  start = passages.map(passage => passage.head).min() else return
  end = passages.map(passage => passage.tail).max() else return
  scale = Scale { start, end, width: max(columns - name_width - times_width - 2, 0) }
  for passage in passages {
    times = unicode.pad_end("{clock.label(passage.head)}–{clock.label(passage.tail)}", times_width)
    name = unicode.fit(schedule.name_of(passage), name_width)
    ui.styled_text([Run { text: "{name} {times}" }] + bar(schedule, passage, scale), wraps: false)
  }
}

fn bar(schedule: Schedule, passage: Passage, scale: Scale) -> List<Run> {
  conflicts = schedule.conflicts_at(passage)
  List.filled_by(scale.width, column => {
    is_contested = conflicts.any(
      conflict => scale.covers(
        column,
        conflict.waiter.head,
        min(conflict.holder.tail, conflict.waiter.tail),
      )
    )
    style = if is_contested { styles.bad } else { styles.procession }
    if column == scale.column_of(passage.head) {
      Run { text: "+", style }
    } else if scale.covers(column, passage.head, passage.tail) {
      Run { text: if is_contested { "▓" } else { "━" }, style }
    } else {
      Run { text: "·", style: styles.muted }
    }
  })
}
