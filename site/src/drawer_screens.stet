// The ranch's loaners.
import ../../share/rings { ranch }
import ../../src/account
import ../../src/drawers
import ./layout { Shell }
import ./ring_table { RingTable }

view LoanersScreen() at "/" in Shell {
  live loaners = await Server.drawers.loaners()
  live is_staff = await Server.account.is_staff()

  <title>"Loaners"</title>
  <header>
    <hgroup>
      <h1>"Loaners"</h1>
      <p>"The ranch's own rings, which any customer may borrow."</p>
    </hgroup>
  </header>
  <RingTable owner={ranch} rings={@loaners} may_edit={@is_staff}/>
}
