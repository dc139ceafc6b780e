import test_tabs
import server/scenarios
import ./account { signed_in }
import ./main { play }
import ./people { invited }

test "only a director can list the funerals" with scenarios, test_tabs {
  play(() => {
    expect signed_in("admin").open_tab("/funerals").is_visible("There are no funerals yet.")
    expect invited("ann", :provider).0.send(Server.funerals.list()) fails e and e.kind is :forbidden
  })
}
