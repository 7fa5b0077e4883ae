// The technicians' list of customers, and what each one keeps at the ranch.
import fields
import extra/data_table { DataTable }
import ../../src/customers { Customer }
import ../../src/drawers
import ./layout { Heading, Shell }
import ./ring_table { RingTable }

data CustomerRow { id: Text, name: Text, email: Text, rings: Int }

CustomerRow is fields.Fields

fn CustomerRow.new(customer: Customer) -> CustomerRow {
  CustomerRow {
    id: customer.id,
    name: customer.name,
    email: customer.email,
    rings: customer.ring_count,
  }
}

view CustomersScreen() at "/customers" in Shell {
  live everyone = await Server.customers.list()
  live columns = [
    data_table.column("name", "Name"),
    data_table.column("email", "Email"),
    data_table.column("rings", "Rings"),
  ]
  live rows = @everyone.map(it => CustomerRow(it))
  live table = data_table.table(@rows, row => row.id, @columns, default_sort: "name")

  <Heading title="Customers" detail="Open a customer to list their telescopes and rings."/>
  <DataTable
    table={@table}
    label="Customers"
    empty="Customers appear here once they've joined or been invited."
  >
    view buttons() { <a class="button" href="/people">"Invite a customer"</a> }
    view cell(row, field) {
      match field {
        "name" => <a class="row-link" href="/customers/{row.id}">{row.name}</a>
        else => "{@table.cell_text(row, field)}"
      }
    }
  </DataTable>
}

view CustomerScreen(id: Text) at "/customers/{id}" in Shell {
  live customer = await Server.customers.one(id)
  live rings = await Server.drawers.of_customer(id)

  <Heading title={@customer.name} detail={@customer.email}/>
  <section>
    <h2>"Drawer"</h2>
    <RingTable rings={@rings} editable_drawer={id}/>
  </section>
}
