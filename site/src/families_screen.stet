// The teacher's list of families, with what she owes each.
import icons { Icon }
import router
import extra/data_table
import ../../src/families
import ./layout { Shell }
import ./parts { Field, FormButtons, MinutesStat, TitledDialog }

view FamiliesScreen() at "/families" in Shell {
  live listed = await Server.families.list()
  live columns = [
    data_table.column("name", "Family"),
    data_table.column("pupils", "Pupils"),
    data_table.column("balance", "Not yet booked", numeric: true),
    data_table.column("booked", "Booked", numeric: true),
    data_table.column("owed", "Minutes owed", numeric: true),
  ]
  live table = data_table.table(@listed, family => family.id, @columns, default_sort: "name")
  var is_adding = false

  <title>"Families"</title>
  <header>
    <h1>"Families"</h1>
    <button class="primary" on.click={@is_adding = true}>
      <Icon name={icons.plus}/>"Add a family"
    </button>
  </header>
  <dl class="stats">
    <MinutesStat label="Not yet booked" minutes={@listed.sum(family => family.balance)}/>
    <MinutesStat label="Booked, still to teach" minutes={@listed.sum(family => family.booked)}/>
    <MinutesStat label="You still owe" minutes={@listed.sum(family => family.owed)}/>
  </dl>
  <data_table.Search table={@table} label="Find a family or a pupil"/>
  <data_table.Table
    table={@table}
    label="Families"
    empty="Add a family, and then its pupils and parents."
  >
    view cell(family, field) {
      match field {
        "name" => <span>
          <a class="row-link" href="/families/{family.id}">
            {family.name}
          </a> if not family.has_parents { " " <small class="muted">"not invited"</small> }
        </span>
        "owed" if family.owed > 0 => <strong>"{family.owed}"</strong>
        else => "{@table.cell_text(family, field)}"
      }
    }
  </data_table.Table>
  if @listed.size > (data_table.Query {}).page_size { <data_table.Footer table={@table}/> }
  if @is_adding { <NewFamily on.close={@is_adding = false}/> }
}

view NewFamily(on.close) {
  <TitledDialog title="New family" on.close={on.close()}>
    <form
      on.submit={
        id = await Server.families.add(form)
        router.push("/families/{id}/people")
      }
    >
      <Field label="Surname" name="name" required autofocus autocomplete="off"/>
      <FormButtons submit="Add" on.cancel={on.close()}/>
    </form>
  </TitledDialog>
}
