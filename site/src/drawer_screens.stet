// The ranch's loaners.
import ../../src/drawers
import ./layout { Shell }
import ./ring_table { RingTable }

view LoanersScreen() at "/" in Shell {
  live loaners = await Server.drawers.loaners()

  <title>"Loaners"</title>
  <header>
    <hgroup>
      <h1>"Loaners"</h1>
      <p>"The ranch's own rings, which any customer may borrow."</p>
    </hgroup>
  </header>
  <RingTable rings={@loaners}/>
}
