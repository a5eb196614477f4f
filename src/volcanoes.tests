import test_tabs { css }
import server/scenarios
import ./main { play }
import ./people { invited }

test "only a duty scientist lists a volcano, and only once" with scenarios, test_tabs {
  play(() => {
    ((sif, _), (tor, _)) = (invited("sif", :scientist), invited("tor"))
    adding = Server.volcanoes.add(Volcano { name: "Öræfajökull", required: 2 })
    expect tor.send(adding) fails e and e.kind is :forbidden
    _ = sif.send(adding)
    expect sif.send(Server.volcanoes.add(Volcano { name: "öræfajökull ", required: 1 })) fails e
      and e.message == "Öræfajökull is already listed. Choose another name."
    expect tor.open_tab("/").texts(css("main li")) == ["Öræfajökull needs 2"]
  })
}
