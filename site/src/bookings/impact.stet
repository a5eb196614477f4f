// What a run of days looks like for the volcanoes.
import locale
import /share/coverage { Shortage }
import /share/days { Day, Span }
import /share/planning { Plan }

// The first day on which a volcano is short, or else the first that's still to come.
pub fn day_to_show(plan: Plan, span: Span) -> Day {
  coverage.shortages(plan, span).first()?.span.first else max(span.first, plan.today)
}

pub view ShortageList(plan: Plan, shortages: List<Shortage>) {
  <ul class="shortages">
    for i, shortage in shortages key i {
      names = shortage.blockers.map(id => plan.network.station_name(id))
      <li>
        {shortage.text(plan.today)}
        if names.is_empty() {
          " It's short even with every station on."
        } else {
          " Off then: {locale.list(names)}."
        }
      </li>
    }
  </ul>
}
