// A user's own account.
import ../../src/account
import ../../src/parents
import ./layout { Shell }
import ./parent_list { AccountRow }
import ./parts { Field }

view AccountScreen() at "/account" in Shell {
  live me = await Server.account.me()
  var is_changed = false

  <title>"Your account"</title>
  <h1>"Your account"</h1>
  <form
    class="card short-form"
    on.submit={
      @is_changed = false
      await Server.account.change_password(form)
      form.reset()
      @is_changed = true
    }
  >
    <Field
      label="Current password"
      name="old_password"
      type="password"
      required
      autocomplete="current-password"
    />
    <Field
      label="New password"
      name="new_password"
      type="password"
      required
      autocomplete="new-password"
    />
    <button class="primary">"Change password"</button>
    <p role="status">
      if @is_changed { "Your password has been changed." }
    </p>
  </form>
  if @me.is_teacher { <OtherTeachers/> }
}

view OtherTeachers() {
  live others = Server.parents.other_teachers()

  if @others is some(accounts) and not accounts.is_empty() {
    <section>
      <h2>"Other accounts that can sign in as the teacher"</h2>
      <ul class="list">
        for other in accounts { <AccountRow account={other}/> }
      </ul>
    </section>
  }
}
