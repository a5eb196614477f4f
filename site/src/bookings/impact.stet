// What a run of days looks like for the volcanoes.
import locale
import /share/days { Day, Span }
import /share/failure { Equipment }
import /share/planning { Plan }
import /share/shortages { Shortage }

// The first day on which a volcano is short, or else the first that's still to come.
pub fn day_to_show(plan: Plan, span: Span) -> Day {
  plan.first_short_day(span) else max(span.first, plan.today)
}

pub view ShortageList(plan: Plan, shortages: List<Shortage>) {
  <ul class="shortages">
    for i, shortage in shortages key i {
      failed = shortage.failed.map(it => plan.network.name_of(it))
      off = shortage.blockers
        .filter(id => not shortage.failed.has(Equipment { kind: :station, id }))
        .map(id => plan.network.station_name(id))
      <li>
        {shortage.text(plan.today)}
        if shortage.blockers.is_empty() { " It's short even with every station on." }
        if not off.is_empty() { " Off then: {locale.list(off)}." }
        if not failed.is_empty() { " Failed: {locale.list(failed)}." }
      </li>
    }
  </ul>
}
