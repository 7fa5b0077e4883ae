import test_tabs
import server/scenarios { anonymous }
import ./account { joined }
import ./main { play }

test "a new ranch has no loaners, and a visitor can't look" with scenarios, test_tabs {
  play(() => {
    expect joined("ann").open_tab("/").is_visible("No rings are listed yet.")
    expect anonymous().send(Server.drawers.loaners()) fails e and e.kind is :signed_out
  })
}
