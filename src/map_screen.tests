// The map, through the page.
import test_tabs { BrowserTab, css }
import server/scenarios
import ./main { play }
import ./team { set_up }

with scenarios, test_tabs

fn is_drawn(tab: BrowserTab, traffic: Str, links: [Str]) -> Bool {
  tab.count(css(".radio.{traffic}")) == links.size
    and links.all(name => tab.count(css(".radio.{traffic}[aria-label='{name}']")) == 1)
}

test "the map shows which links carry readings, and traces the way round a station that's off" {
  play(() => {
    crew = set_up()
    _ = crew.tor.send(crew.request("east", 1, 2))
    tab = crew.una.open_tab("/")
    expect tab.texts(css(".place.off .name")) == ["East"]
    expect is_drawn(tab, "dead", ["Summit to East", "East to Observatory"])
    tab.click("Summit: Connected")
    expect is_drawn(tab, "traced", ["Summit to West", "West to Observatory"])
    expect is_drawn(tab, "working", ["Farm to Observatory"])
  })
}
