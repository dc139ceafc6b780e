// What a director's screens show.
import test_tabs { css }
import server/scenarios { wait }
import ../share/plan { at, funeral_day }
import ./arranging
import ./main { play }
import ./office { seen_by }
import ./people { invited }
import ./requests

with scenarios

test "only a director can list the funerals" with test_tabs {
  play(() => {
    expect invited("dora", :director).0.open_tab("/").is_visible("There are no upcoming funerals.")
    expect invited("ann", :provider).0.send(Server.funerals.list()) fails e and e.kind is :forbidden
  })
}

test "the list has the soonest funeral first, and says who has yet to answer" with test_tabs {
  play(() => {
    home = office.with_requests()
    (cars, vicar) = (home.providers[0], home.providers[2])
    cars.send(Server.requests.accept(seen_by(cars)))
    vicar.send(Server.requests.decline(seen_by(vicar), ""))
    _ = home.dora.send(Server.arranging.open("Tom Reed", funeral_day.with_day(2), at(14)))

    tab = home.dora.open_tab("/")
    expect tab.texts(css(".stats dd")) == ["1", "0", "0", "0"]
    expect tab.texts(css("tbody td")) == [
      "Tom Reed", "Tue, Mar 2, 2027, 2:00 PM", "Draft", "Not sent", "",
      "Edith Marsh", "Fri, Mar 12, 2027, 10:00 AM", "Declined", "1 of 4", "church, sexton",
    ]

    tab.close()
    wait(48h)
    later = home.dora.open_tab("/")
    expect later.texts(css(".row-link")) == ["Edith Marsh"]
    later.click("Past")
    expect later.texts(css(".row-link")) == ["Tom Reed"]
  })
}
