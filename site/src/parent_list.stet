// The parents who can sign in for a family.
import avatar { Avatar }
import icons { Icon }
import widgets/dialog
import widgets/toasts
import ../../src/parents { Account }
import ./parts { Field, FormButtons, TitledDialog }

pub view ParentList(family_id: Str, accounts: [Account]) {
  var is_inviting = false

  <section>
    <header>
      <h2>"Parents"</h2>
      <button on.click={@is_inviting = true}><Icon name={icons.mail}/>"Invite a parent"</button>
    </header>
    if accounts.is_empty() {
      <p class="empty">
        "Nobody can sign in for this family yet. Meanwhile, you can release and book lessons for them."
      </p>
    }
    <ul class="list parents">
      for account in accounts {
        <AccountRow account={account}>
          if account.is_invited {
            <span class="badge">"Invited"</span>
            <button
              class="ghost small"
              aria-label="Resend to {account.email}"
              on.click={
                await Server.parents.invite(family_id, account.name, account.email)
                toasts.show("A new link is on its way.", kind: :success)
              }
            >
              "Resend"
            </button>
          }
        </AccountRow>
      }
    </ul>
    if @is_inviting {
      <InvitationForm family_id={family_id} on.close={@is_inviting = false}/>
    }
  </section>
}

pub view AccountRow(account: Account, children: view()) {
  fn remove() {
    detail =
      "They're signed out, and their account is deleted. Lessons and minutes stay as they are."
    if await dialog.confirm(
      "Remove {account.email}?",
      detail: detail,
      accept: "Remove",
      is_destructive: true,
    ) {
      await Server.parents.remove(account.id)
    }
  }

  <li>
    <Avatar name={account.name}/>
    <div>{account.name}<small>{account.email}</small></div>
    children()
    <button class="ghost icon" aria-label="Remove {account.email}" on.click={await remove()}>
      <Icon name={icons.trash}/>
    </button>
  </li>
}

view InvitationForm(family_id: Str, on.close) {
  <TitledDialog title="New parent" on.close={on.close()}>
    <form
      on.submit={
        await Server.parents.invite(family_id, form)
        on.close()
      }
    >
      <p class="muted">
        "We'll email them a link to choose a password. They'll see only their own family's names."
      </p>
      <Field label="Their name" name="name" required autofocus autocomplete="off"/>
      <Field label="Their email" name="email" type="email" required autocomplete="off"/>
      <FormButtons submit="Invite" on.cancel={on.close()}/>
    </form>
  </TitledDialog>
}
