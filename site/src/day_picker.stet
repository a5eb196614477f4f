// Choosing the day to look at.
import icons { Icon }
import time
import /share/days { Day, date_of }
import /share/planning { Plan }

// The arrows move by `step` days, which is called a `unit`. Picking none means today.
pub view DayPicker(day: Day, step: Int, unit: Str, on.pick: time.Date?) {
  live date: time.Date? = date_of(day)

  <div class="row picker-row">
    <button
      class="icon"
      aria-label="Previous {unit}"
      on.click={on.pick(date_of(day).plus_days(-step))}
    >
      <Icon name={icons.chevron_left}/>
    </button>
    <input
      type="date"
      aria-label="Date"
      value={@date}
      on.change={if value is not none { on.pick(value) }}
    />
    <button class="icon" aria-label="Next {unit}" on.click={on.pick(date_of(day).plus_days(step))}>
      <Icon name={icons.chevron_right}/>
    </button>
    <button on.click={on.pick(none)}>"Today"</button>
  </div>
}

const strip_days = 14

// Two weeks at a glance. They're counted from today, so the strip holds still as its days are
// picked.
pub view DayStrip(plan: Plan, day: Day, on.pick: Day) {
  live first = day - (day - plan.today).floor_mod(strip_days)

  <div class="strip">
    for other in days.run_from(@first, strip_days) {
      (off, is_safe) = (plan.switched_off(other).size, plan.is_safe_on(other))
      failed = plan.failed(:station, other).size + plan.failed(:sensor, other).size
      state = summary(is_safe, off, failed)
      has_allowance = not plan.allowances_on(other).is_empty()
      <button
        class="plain"
        class.allowed={has_allowance}
        class.short={not is_safe}
        class.busy={off + failed > 0}
        aria-label="{days.day_text(other)}: {state.join(", ")}{if has_allowance { ", under an allowance" } else { "" }}"
        aria-pressed={other == day}
        on.click={on.pick(other)}
      >
        <small>
          {if other == plan.today { "Today" } else { days.weekday_text(other).first_bytes(3) }}
        </small>
        <strong>"{date_of(other).day}"</strong>
        for line in state { <small class="state">{line}</small> }
      </button>
    }
  </div>
}

// Each item is a line.
fn summary(is_safe: Bool, off: Int, failed: Int) -> List<Text> {
  match (is_safe, off, failed) {
    (false, _, _) => ["Short"]
    (_, 0, 0) => ["All on"]
    (_, _, 0) => ["{off} off"]
    (_, 0, _) => ["{failed} failed"]
    else => ["{off} off", "{failed} failed"]
  }
}
