import test_tabs
import server/scenarios
import ./account { joined, signed_in }
import ./main { play }

test "a new chart is empty, and only an administrator sees it" with scenarios, test_tabs {
  play(() => {
    expect signed_in("admin").open_tab("/chart").is_visible("There are no teams yet.")
    expect joined("ann").send(Server.teams.names()) fails e and e.kind is :forbidden
  })
}
