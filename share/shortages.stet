// The days on which a volcano has too few sensors, and what's behind that.
import ./coverage { Coverage }
import ./days { Day, Span }
import ./failure { Equipment }
import ./planning { Plan }

// A run of days on which a volcano is short in the same way. `failed` has those of its blockers and
// its sensors that have failed.
pub data Shortage { span: Span, volcano: Coverage, blockers: List<Text>, failed: List<Equipment> }

fn failures_behind(plan: Plan, day: Int, volcano: Coverage, blocking: [Text]) -> List<Equipment> {
  stations = plan.failed(:station, day).filter(id => blocking.has(id))
  sensors = plan.failed(:sensor, day).filter(id => volcano.silent.has(id))
  stations.map(id => Equipment { kind: :station, id })
    + sensors.map(id => Equipment { kind: :sensor, id })
}

pub fn Shortage.text(self, today: Day) -> Text {
  sensors = @volcano.connected.with_noun("sensor", "sensors")
  "{@volcano.name} has {sensors} connected on {@span.text(today)}, and needs {@volcano.required}."
}

// Returns the shortages on those of these days that haven't passed, earliest first.
pub fn during(plan: Plan, span: Span) -> List<Shortage> {
  var found = List<Shortage>()
  first = max(span.first, plan.today)
  for day in first..=span.last {
    if day > first and plan.is_like_day_before(day) {
      for edit shortage in found {
        if shortage.span.last == day - 1 { shortage.span.last = day }
      }

      continue
    }

    short = coverage.on_day(plan, day).filter(it => it.margin() is :short)
    if short.is_empty() { continue }
    for i, blocking in coverage.blockers_of_each(plan, day, short.map(it => it.silent)) {
      volcano = short[i]
      failed = failures_behind(plan, day, volcano, blocking)
      continued = found.find_where(it => {
        it.span.last == day - 1
          and it.volcano == volcano
          and it.blockers == blocking
          and it.failed == failed
      })

      match continued {
        some(at) => found[at].span.last = day
        none => found.push(Shortage {
          span: Span { first: day, last: day },
          volcano,
          blockers: blocking,
          failed,
        })
      }
    }
  }

  found
}
