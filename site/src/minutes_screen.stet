// A family's statement, which accounts for each minute of its balance.
import extra/data_table
import ../../src/account
import ../../src/minutes
import ./family_layout { FamilyLayout }
import ./parts { Field, FormButtons, MinutesStat, TitledDialog }
import ./wording

view MinutesScreen(id: Text) at "/families/{id}/minutes" in FamilyLayout {
  live me = await Server.account.me()
  live statement = await Server.minutes.statement(id)
  live tally = @statement.tally
  live columns = [
    data_table.column("date", "Date"),
    data_table.column("what", "What"),
    data_table.column("minutes", "Minutes", numeric: true),
  ]
  live table =
    data_table.table(@statement.entries, entry => entry.id, @columns, default_sort: "-date")
  var is_adjusting = false

  <title>"Minutes"</title>
  <header>
    <hgroup><h1>"Minutes"</h1><p>"Unspent minutes carry over from term to term."</p></hgroup>
    if @me.is_teacher {
      <button on.click={@is_adjusting = true}>"Adjust the balance"</button>
    }
  </header>
  <dl class="stats">
    <MinutesStat label="Earned" minutes={@tally.earned}/>
    if @tally.adjusted != 0 { <MinutesStat label="Adjusted" minutes={@tally.adjusted}/> }
    <MinutesStat label="Used" minutes={@tally.used}/>
    <MinutesStat label="Booked" minutes={@tally.booked}/>
    <MinutesStat label="Left to spend" minutes={@tally.balance}/>
  </dl>
  <data_table.Table
    table={@table}
    label="Statement"
    empty="No minutes have been earned or spent yet."
  >
    view cell(entry, field) {
      match field {
        "date" => "{wording.days(entry.date, entry.date)}"
        "minutes" if entry.minutes > 0 => <span class="success">"+{entry.minutes}"</span>
        else => "{@table.cell_text(entry, field)}"
      }
    }
  </data_table.Table>
  if @statement.entries.size > (data_table.Query {}).page_size {
    <data_table.Footer table={@table}/>
  }
  if @is_adjusting {
    <AdjustmentForm family_id={id} on.close={@is_adjusting = false}/>
  }
}

view AdjustmentForm(family_id: Str, on.close) {
  <TitledDialog title="An adjustment" on.close={on.close()}>
    <form
      on.submit={
        await Server.minutes.adjust(family_id, form)
        on.close()
      }
    >
      <p class="muted">
        "Add minutes that you owe from before, or write some off with a minus sign. The family sees your reason."
      </p>
      <Field label="Minutes to add" name="minutes" required autofocus autocomplete="off"/>
      <Field label="Reason" name="reason" required autocomplete="off"/>
      <FormButtons submit="Adjust" on.cancel={on.close()}/>
    </form>
  </TitledDialog>
}
