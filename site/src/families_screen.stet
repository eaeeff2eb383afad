// The teacher's list of families.
import ../../src/families
import ./layout { Shell }
import ./parts { Field }

view FamiliesScreen() at "/families" in Shell {
  live listed = await Server.families.list()

  <title>"Families"</title>
  <h1>"Families"</h1>
  <ul class="list">
    for family in @listed { <li>{family.name}</li> }
  </ul>
  <form
    on.submit={
      _ = await Server.families.add(form)
      form.reset()
    }
  >
    <Field label="Family name" name="name" required/>
    <button class="primary">"Add family"</button>
  </form>
}
