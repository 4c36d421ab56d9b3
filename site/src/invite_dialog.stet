// Invites one person, or a pasted list of them, into a team.
import widgets/dialog
import widgets/tabs
import widgets/toasts
import ../../src/chart { Unit }
import ../../src/people { Invitee }
import ../../src/state { UserName }
import ./invitee_list
import ./layout { Field }
import ./team_names { TeamOptions }

table Way | label: Str {
  one     | "One person"
  list    | "Paste a list"
}

pub view InviteDialog(units: [Unit], on.close) {
  var way = Way.one

  fn invite(invitees: List<Invitee>, team: Text?) {
    await Server.people.invite(invitees, team)
    toasts.show("Invited {invitees.size.with_noun("person", "people")}.", kind: :success)
    await on.close()
  }

  fn invite_one(name: UserName, email: Text, is_admin: Bool, team: Text?) {
    await invite([Invitee { name, email, is_admin }], team)
  }

  fn invite_list(list: Text, team: Text?) { await invite(invitee_list.parse(list), team) }

  <dialog.Dialog aria-label="Invite people" class="stack" on.close={on.close()}>
    <h2>"Invite people"</h2>
    <tabs.Tabs
      id="way"
      aria-label="How many"
      items={Way.all}
      selected={@way}
      on.select={@way = value}
    >
      view label(choice) { {choice.label} }
    </tabs.Tabs>
    <tabs.Panel id="way">
      if @way is :one {
        // allow(unchecked-edit): this only adds people.
        <form on.submit={await invite_one(form)}>
          <Field label="Their name" name="name" required autocomplete="off"/>
          <Field label="Their email" name="email" type="email" required autocomplete="off"/>
          <label><input name="is_admin" type="checkbox"/>"Make them an administrator"</label>
          <TeamAndButtons units={units} on.cancel={on.close()}/>
        </form>
      } else {
        // allow(unchecked-edit): this only adds people.
        <form on.submit={await invite_list(form)}>
          <div>
            <label>
              "One person on each line"
              <textarea
                name="list"
                rows="6"
                required
                placeholder="Ann Lee, ann@example.com"
              ></textarea>
            </label>
          </div>
          <TeamAndButtons units={units} on.cancel={on.close()}/>
        </form>
      }
    </tabs.Panel>
  </dialog.Dialog>
}

view TeamAndButtons(units: [Unit], on.cancel) {
  <label>
    "Their team"
    <select name="team"><option value="">"No team yet"</option><TeamOptions units={units}/></select>
  </label>
  <p class="muted">"Each person is emailed a link, and chooses their own password."</p>
  <footer>
    <button type="button" on.click={on.cancel()}>"Cancel"</button>
    <button class="primary">"Invite"</button>
  </footer>
}
