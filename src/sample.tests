import server/scenarios
import ./main { play }
import ./schedule
import ./support/accounts { invited }

test "the sample loads once, and covers every volcano" with scenarios {
  play(() => {
    (sif, _) = invited("sif", :scientist)
    sif.send(Server.sample.load())
    plan = sif.send(Server.schedule.plan())
    expect plan.network.stations.size == 20 and plan.is_safe_on(plan.today)
    expect sif.send(Server.sample.load()) fails e and e.message.contains("while nothing is listed")
  })
}
