// Compares the real server's lists with a plain model of the rule, whatever the managers do.
import test_tabs
import server/scenarios
import server/scenarios { TestClient, kill, start, wait }
import ./catalog { ListedVariant }
import ./main { play }
import ./people
import ./roles { Role }
import ./helpers/accounts { account_id_of, invited, signed_in }
import ./helpers/lab {
  accounts_on, canceling, deliver_set, ordering, plan_for, read_and_lock, stock,
}
import ./helpers/screens { downloaded }

with scenarios

// Ann and Bo have joined, and take whichever role a step needs. Cy never accepts an invitation.
type Actor = ann | bo
type Alias = tom | tia
type AccountChange = give_role(Role) | disable | enable

type Step =
  | order(Actor)
  | cancel_oldest
  | change_colleague(by: Actor, change: AccountChange)
  | change_cy(by: Actor, change: AccountChange)
  | invite_cy(by: Actor, name: Alias, role: Role)
  | withdraw_cy
  | restart

type Steps = List<Step> where it.size <= 20

data Account { id: Text, name: Text, role: Role, is_disabled: Bool = false }

fn Account.is_technician(self) -> Bool { @role is :technician and not @is_disabled }

data Entry { id: Text, name: Text, email: Text, began: (Text, Means)?, is_suspect: Bool }
data ModelSet { id: Text, researcher: Text, is_open: Bool = true, entries: List<Entry> = [] }

type Model {
  admin: TestClient,
  springs: List<ListedVariant>,
  accounts: Map<Text, Account>,  // by what their address begins with
  sets: List<ModelSet> = [],
  let_in: List<(Text, Text)> = [],  // each manager's name, with the id of an account
}

// Lists every technician on every open set. A new entry began as `began` says.
fn Model.list_everyone(edit self, began: (Text, Means)?) {
  for edit set in @sets {
    if not set.is_open { continue }
    for who, account in @accounts {
      if account.is_technician()
          and who != set.researcher
          and not set.entries.any(it => it.id == account.id) {
        email = "{who}@example.com"
        set.entries.push(Entry {
          id: account.id,
          name: account.name,
          email,
          began,
          is_suspect: false,
        })
      }
    }

    for edit entry in set.entries { entry.is_suspect = @let_in.has((set.researcher, entry.id)) }
  }
}

fn Model.change(edit self, manager: TestClient, by: Text, who: Text, change: AccountChange) {
  var account = @accounts.get(who) else return
  was_technician = account.is_technician()
  match change {
    :give_role(role) => {
      manager.send(Server.people.set_role(account.id, role))
      account.role = role
    }
    :disable | :enable => {
      manager.send(Server.people.set_disabled(account.id, change is :disable))
      account.is_disabled = change is :disable
    }
  }

  if account.is_technician() and not was_technician { @let_in.push((by, account.id)) }
  @accounts[who] = account
  @list_everyone((by, if change is :enable { :enabling } else { :role_change }))
}

fn Model.acting(edit self, actor: Actor, role: Role) -> TestClient {
  for change in [AccountChange.give_role(role), :enable] {
    @change(copy @admin, "Lab manager", actor.name, change)
  }

  signed_in(actor.name)
}

fn Model.invite_cy(edit self, by: Actor, name: Text, role: Role) {
  if @accounts.get("cy")?.is_disabled == true { return }
  @acting(by, :manager).send(Server.people.invite(name, "cy@example.com", role))
  id = account_id_of(@admin, "cy")
  @accounts["cy"] = Account { id, name, role }
  if role is :technician { @let_in.push((by.name, id)) }
  @list_everyone((by.name, :invitation))
}

fn Model.apply(edit self, step: Step) {
  match step {
    :order(actor) => {
      id = @acting(actor, :researcher).send(ordering(@springs, plan_for(1)))
      @sets.push(ModelSet { id, researcher: actor.name })
      @list_everyone(none)
    }
    :cancel_oldest => if @sets.find_where(it => it.is_open) is some(i) {
      @admin.send(canceling(@sets[i].id, :ordered))
      @sets[i].is_open = false
    }
    :change_colleague(by, change) =>
      @change(@acting(by, :manager), by.name, if by is :ann { "bo" } else { "ann" }, change)
    :change_cy(by, change) => @change(@acting(by, :manager), by.name, "cy", change)
    :invite_cy(by, name, role) => @invite_cy(by, name.name, role)
    :withdraw_cy => if @accounts.swap_remove("cy") is some(cy) {
      @admin.send(Server.people.withdraw(cy.id))
    }
    :restart => {
      kill()
      start([])
    }
  }
}

fn play_against_model(steps: [Step], afterward: fn(edit Model)) {
  play(() => {
    var accounts = Map<Text, Account>()
    for actor in Actor.all {
      accounts[actor.name] = Account {
        id: invited(actor.name).1,
        name: actor.name,
        role: :researcher,
      }
    }

    admin = signed_in("admin")
    var model = Model { admin, springs: stock(admin, :spring, ["Soft", "Firm"]), accounts }
    for step in [Step.order(:ann)] + steps {
      model.apply(step)
      wait(1m)
      for set in model.sets {
        shown = accounts_on(admin, set.id).map(it => Entry {
          id: it.id,
          name: it.name,
          email: it.email,
          began: it.began.map(grant => (grant.manager, grant.means)),
          is_suspect: it.from_researcher is not none,
        })

        expect shown.sorted_by(it => it.id[..]) == set.entries.sorted_by(it => it.id[..])
      }
    }

    afterward(edit model)
  })
}

test "each set lists just those who were technicians while it was open" (steps: Steps) {
  set_time_limit(2m)
  play_against_model(steps, _ => {})
}

test "the lists are right after the turns that chance seldom takes" {
  (tom, tia) = (Step.invite_cy(:bo, :tom, :technician), Step.invite_cy(:ann, :tia, :technician))
  (disable, enable) = (Step.change_cy(:bo, :disable), Step.change_cy(:bo, :enable))
  stories: List<List<Step>> = [
    // An address is invited again under another name, before and after it's withdrawn.
    [tom, tia, :order(:bo), :withdraw_cy, tom],

    // The researcher gives what the account already has, or gives a role to a disabled one.
    [tom, :change_cy(:ann, :give_role(:technician)), :change_cy(:ann, :enable), :order(:ann)],
    [
      :invite_cy(:bo, :tom, :researcher),
      disable,
      :change_cy(:ann, :give_role(:technician)),
      enable,
    ],

    // Another manager gives access after the researcher has, or before.
    [tia, disable, enable, :restart, :order(:ann)],
    [tom, :order(:ann), :cancel_oldest, disable, :change_cy(:ann, :enable)],
  ]

  play_against_model(stories[each(0..5)], _ => {})
}

// Has the other actor deliver an open set, and its researcher read and lock it.
fn Model.finish(edit self, set: ModelSet) {
  (owner, other) = if set.researcher == "ann" { (Actor.ann, Actor.bo) } else { (:bo, :ann) }
  deliver_set(@acting(other, :technician), set.id)
  read_and_lock(@acting(owner, :researcher), set.id)
}

test "a set's file has the warning just when its page does, whoever gave access" (steps: Steps)
    with test_tabs {
  set_time_limit(2m)
  play_against_model(steps, model => {
    at = model.sets.find_last_where(it => it.is_open) else return
    model.finish(copy model.sets[at])

    tab = model.admin.open_tab("/sets/{model.sets[at].id}")
    is_warned = tab.screen().contains("This set may not have been blind.")
    expect is_warned == model.sets[at].entries.any(it => it.is_suspect)

    warning = if is_warned { "May not have been blind" } else { "" }
    for row in downloaded(tab)[1..] { expect row.last() == warning }
  })
}
