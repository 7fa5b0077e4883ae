// A customer's own rings, and the ranch's loaners.
import ../../share/rings { ranch }
import ../../src/account
import ../../src/drawers
import ./layout { Heading, Shell }
import ./ring_table { RingTable }

view MyRingsScreen() at "/rings" in Shell {
  live own = await Server.drawers.mine()

  <Heading title="My rings" detail="What the technicians have measured and listed in your drawer."/>
  <RingTable rings={@own}/>
}

view LoanersScreen() at "/loaners" in Shell {
  live loaners = await Server.drawers.loaners()
  live is_staff = await Server.account.is_staff()

  <Heading
    title="Loaners"
    detail="The ranch's own rings and shims, which any customer may borrow."
  />
  <RingTable rings={@loaners} owner={ranch} is_staff={@is_staff}/>
}
