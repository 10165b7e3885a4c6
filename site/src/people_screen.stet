// The organizer's list of accounts. For anyone else the query is refused.
import avatar { Avatar }
import icons { Icon }
import widgets/dialog
import widgets/menus
import widgets/toasts
import ../../share/parts { family_parts }
import ../../src/people { Account }
import ./layout { Field }
import ./shell { Shell }

view PeopleScreen() at "/people" in Shell {
  live everyone = await Server.people.list()
  live newcomers = @everyone.filter(is_newcomer)

  <title>"People"</title>
  <main class="flow narrow">
    <hgroup>
      <h1>"People"</h1>
      <p>"Invite the family by email, or send them this site's address and let them in here."</p>
    </hgroup>
    if not @newcomers.is_empty() {
      <h2>"Waiting to be let in"</h2>
      <ul class="list people" tabindex="-1">
        for account in @newcomers { <NewcomerRow account={account}/> }
      </ul>
    }
    <h2>"The family"</h2>
    <ul class="list people" tabindex="-1">
      for account in @everyone if not is_newcomer(account) { <AccountRow account={account}/> }
    </ul>
    <h2>"Invite someone"</h2>
    <InvitationForm/>
  </main>
}

pub fn is_newcomer(account: Account) -> Bool { account.part is :waiting and not account.is_removed }

view Who(account: Account) {
  <Avatar name={account.name}/>
  <div>
    {account.name}
    <small>
      {account.email}
      if account.is_organizer { " · organizer" }
      if account.is_invited { " · invited" }
    </small>
  </div>
}

view NewcomerRow(account: Account) {
  <li>
    <Who account={account}/>
    <span class="row">
      for part in family_parts {
        <button
          class="small"
          aria-label="Let {account.name} in as {part.name}"
          on.click={await Server.people.set_part(account.id, part)}
        >
          "As {part.name}"
        </button>
      }
      <button
        class="small ghost"
        aria-label="Turn {account.name} away"
        on.click={await Server.people.remove(account.id)}
      >
        "Turn away"
      </button>
    </span>
  </li>
}

view AccountRow(account: Account) {
  <li>
    <Who account={account}/>
    if account.is_removed {
      <span class="badge">"Removed"</span>
      <button
        class="small"
        aria-label="Restore {account.name}"
        on.click={await Server.people.restore(account.id)}
      >
        "Restore"
      </button>
    } else {
      <AccountMenu account={account}/>
    }
  </li>
}

view AccountMenu(account: Account) {
  action remove() {
    skip if running

    detail = "They'll be signed out, and what they wrote will stay."
    if await dialog.confirm("Remove {account.name}?", detail, "Remove", is_destructive: true) {
      await Server.people.remove(account.id)
    }
  }

  <menus.Menu aria-label="Change {account.name}">
    view label() { {account.part.label} <Icon name={icons.chevron_down}/> }
    for part in family_parts {
      <menus.RadioItem
        checked={part == account.part}
        on.click={Server.people.set_part(account.id, part)}
      >
        {part.label}
      </menus.RadioItem>
    }
    if account.is_invited {
      <hr/>
      <menus.MenuItem on.click={Server.people.withdraw(account.id)}>
        "Withdraw the invitation"
      </menus.MenuItem>
    } else if not account.is_me {
      <hr/>
      <menus.CheckboxItem
        checked={account.is_organizer}
        on.click={Server.people.set_role(
          account.id,
          if account.is_organizer { :member } else { :organizer },
        )}
      >
        "Also an organizer"
      </menus.CheckboxItem>
      <menus.MenuItem on.click={remove()}>"Remove from the family"</menus.MenuItem>
    }
  </menus.Menu>
}

view InvitationForm() {
  <form
    class="card"
    key={1}
    on.submit={
      await Server.people.invite(form)
      form.reset()
      toasts.show("The invitation is on its way.", kind: :success)
    }
  >
    <Field label="Their name" name="name" required autocomplete="off"/>
    <Field label="Their email" name="email" type="email" required autocomplete="off"/>
    <PartField label="Their part"/>
    <button class="primary">"Invite"</button>
  </form>
}

pub view PartField(label: Str) {
  <fieldset class="parts">
    <legend>{label}</legend>
    for part in family_parts {
      <label>
        <input
          type="radio"
          name="part"
          value={part.name}
          checked={part is :relative}
          aria-label={part.label}
        />
        <span>{part.label} <small>{part.duty}</small></span>
      </label>
    }
  </fieldset>
}
