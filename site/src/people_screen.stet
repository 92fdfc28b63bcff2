// The manager's list of accounts. For anyone else the query is refused, and they get the error
// page.
import avatar { Avatar }
import icons { Icon }
import extra/data_table
import widgets/dialog
import widgets/menus
import ../../share/money { dollars }
import ../../share/typed_text { undirected }
import ../../src/people { Person }
import ../../src/roles { Role }
import ./layout { Shell }
import ./people_dialogs { InviteDialog, LimitDialog }
import ./typed { Typed }
import ./wording { role_label }

view PeopleScreen() at "/people" in Shell {
  live everyone = await Server.people.list()
  live columns = [
    data_table.column("name", "Name", also_shows: ["email"]),
    data_table.column("role", "Role", filter: true),
    data_table.column("signing_limit", "Signing limit"),
    data_table.actions_column("Actions"),
  ]
  live table = data_table.table(@everyone, person => person.id, @columns, default_sort: "-role")
  var is_inviting = false
  var limited_id = ""

  <title>"People"</title>
  <main class="flow">
    <header>
      <hgroup>
        <h1>"People"</h1>
        <p>"Policyholders can join by themselves. Adjusters and managers get their roles here."</p>
      </hgroup>
      <button class="primary" on.click={@is_inviting = true}>"Invite someone"</button>
    </header>
    <data_table.DataTable table={@table} label="People">
      view cell(person, field) {
        match field {
          "name" => <PersonName person={person}/>
          "role" => "{role_label(person.role)}"
          "signing_limit" => if person.role is :adjuster {
            <button
              class="small"
              aria-label="Set the limit for {person.email}"
              on.click={@limited_id = person.id}
            >
              if person.signing_limit is some(limit) { {dollars(limit)} } else { "Can't sign" }
              <Icon name={icons.pencil}/>
            </button>
          }
          else => if person.may_change { <PersonMenu person={person}/> }
        }
      }
    </data_table.DataTable>
    if @is_inviting { <InviteDialog on.close={@is_inviting = false}/> }
    if @everyone.first_where(it => it.id == @limited_id) is some(person) {
      <LimitDialog person={person} on.close={@limited_id = ""}/>
    }
  </main>
}

view PersonName(person: Person) {
  <div class="with-icon">
    <Avatar name={undirected(person.name)}/>
    <div><strong><Typed text={person.name}/></strong><small>{person.email}</small></div>
    if person.is_invited { <span class="badge">"Invited"</span> }
    if person.is_disabled { <span class="badge danger">"Disabled"</span> }
  </div>
}

view PersonMenu(person: Person) {
  <menus.Menu class="ghost icon" aria-label="Change {person.email}">
    view label() { <Icon name={icons.ellipsis}/> }
    for role in Role.all.filter(it => it != person.role) key role {
      <menus.MenuItem on.click={await change_role(person, role)}>"Make {role.name}"</menus.MenuItem>
    }
    <menus.MenuItem on.click={await Server.people.set_disabled(person.id, not person.is_disabled)}>
      if person.is_disabled { "Enable" } else { "Disable" }
    </menus.MenuItem>
    if person.is_invited {
      <menus.MenuItem on.click={await Server.people.withdraw(person.id)}>
        "Withdraw the invitation"
      </menus.MenuItem>
    }
  </menus.Menu>
}

fn change_role(person: Person, role: Role) {
  detail = match role {
    :policyholder => "They'll see only their own claims."
    :adjuster => "They'll see every claim and rule on items. To sign, they also need a limit."
    :manager => "They'll see every claim, set the terms and limits, and be able to demote you."
  }

  if await dialog.confirm(
    "Change the role of {person.email}?",
    detail: detail,
    accept: "Change it",
  ) {
    await Server.people.set_role(person.id, role)
  }
}
