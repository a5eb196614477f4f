// The lists that make up the network. Everyone can read them, and a duty scientist can edit them.
import widgets/tabs
import /src/account
import /src/schedule
import ../shell { Shell }
import ./editable_list { Listing }
import ./sensor_list { SensorList }
import ./station_list { StationList }
import ./volcano_list { VolcanoList }

view SetupScreen(edit show: Listing = :volcanoes) at "/network" in Shell {
  live plan = await Server.schedule.plan()
  live me = await Server.account.me()

  <title>"Network"</title>
  <main class="flow">
    <hgroup>
      <h1>"Network"</h1>
      <p>"The duty scientist keeps these lists, and every booking is checked against them."</p>
    </hgroup>
    <tabs.Tabs
      id="lists"
      aria-label="Lists"
      items={Listing.all}
      selected={@show}
      on.select={@show = value}
    >
      view label(listing) { {listing.label} }
    </tabs.Tabs>
    <tabs.Panel id="lists" class="stack">
      match @show {
        :volcanoes => <VolcanoList plan={@plan} may_edit={@me.is_scientist}/>
        :stations => <StationList listed={@plan.network} may_edit={@me.is_scientist}/>
        :sensors => <SensorList listed={@plan.network} may_edit={@me.is_scientist}/>
      }
    </tabs.Panel>
  </main>
}
