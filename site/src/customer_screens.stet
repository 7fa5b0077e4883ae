// The technicians' list of customers, and what each one keeps at the ranch.
import fields
import extra/data_table { DataTable }
import ../../src/customers { Customer }
import ../../src/drawers
import ../../src/telescopes
import ./layout { Heading, Shell }
import ./ring_table { RingTable }
import ./telescope_cards { TelescopeCards }
import ./telescope_forms { NewTelescopeDialog }

data CustomerRow { id: Text, name: Text, email: Text, telescopes: Int, rings: Int }

CustomerRow is fields.Fields

fn CustomerRow.new(customer: Customer) -> CustomerRow {
  CustomerRow {
    id: customer.id,
    name: customer.name,
    email: customer.email,
    telescopes: customer.telescope_count,
    rings: customer.ring_count,
  }
}

view CustomersScreen() at "/customers" in Shell {
  live everyone = await Server.customers.list()
  live columns = [
    data_table.column("name", "Name"),
    data_table.column("email", "Email"),
    data_table.column("telescopes", "Telescopes"),
    data_table.column("rings", "Rings and shims"),
  ]
  live rows = @everyone.map(it => CustomerRow(it))
  live table = data_table.table(@rows, row => row.id, @columns, default_sort: "name")

  <Heading title="Customers" detail="Open a customer to list their telescopes and rings."/>
  <DataTable
    table={@table}
    label="Customers"
    empty="Customers appear here once they've joined or been invited."
  >
    view buttons() { <a class="button" href="/people">"Invite a customer"</a> }
    view cell(row, field) {
      match field {
        "name" => <a class="row-link" href="/customers/{row.id}">{row.name}</a>
        else => "{@table.cell_text(row, field)}"
      }
    }
  </DataTable>
}

view CustomerScreen(id: Text) at "/customers/{id}" in Shell {
  live customer = await Server.customers.one(id)
  live rings = await Server.drawers.of_customer(id)
  live hosted = await Server.telescopes.of_customer(id)
  var is_adding = false

  <Heading title={@customer.name} detail={@customer.email}/>
  <section>
    <header>
      <h2>"Telescopes"</h2>
      <button on.click={@is_adding = true}>"Add a telescope"</button>
    </header>
    <TelescopeCards listed={@hosted} empty="No telescopes are listed yet."/>
    if @is_adding {
      <NewTelescopeDialog owner={id} on.close={@is_adding = false}/>
    }
  </section>
  <section>
    <h2>"Drawer"</h2>
    <RingTable rings={@rings} owner={id} is_staff={true}/>
  </section>
}
