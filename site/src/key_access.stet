// Who could see a set's key, and the warning if its own researcher let one of them in.
import icons { Icon }
import locale
import ../../src/access_list { Means }
import ../../src/key_access { KeyAccess, ListedAccount, ShownGrant }

// The page and the CSV file both go by this.
pub fn has_warning(key_access: KeyAccess?) -> Bool {
  key_access is some(list) and list.accounts.any(it => it.from_researcher is not none)
}

pub view BlindnessWarning(key_access: KeyAccess?, researcher: Str) {
  if has_warning(key_access) {
    <p class="alert danger note">
      <Icon name={icons.triangle_alert}/>
      <span>
        <strong>"This set may not have been blind. "</strong>
        "{researcher}, who ordered it, gave access to an account that could see its key."
      </span>
    </p>
  }
}

pub view WhoCouldSee(key_access: KeyAccess?) {
  <section class="key-access">
    <h2>"Who could see the key"</h2>
    if key_access is some(list) {
      <p class="muted">
        "The accounts that could open it before the set was locked or canceled. They may not have looked."
      </p>
      if not list.is_since_order {
        <p class="alert warning note">
          "Earlier access wasn't recorded. This set was ordered before the app kept these lists."
        </p>
      }
      if list.accounts.is_empty() {
        <p class="empty">"No account is listed."</p>
      } else {
        <ul class="list">
          for account in list.accounts { <Entry account={account}/> }
        </ul>
      }
    } else {
      <p class="alert warning note">
        "This wasn't recorded. The set was closed before the app kept these lists."
      </p>
    }
  </section>
}

view Entry(account: ListedAccount) {
  <li>
    <div>
      <strong class="name">{account.name}</strong>
      <small class="email">{account.email}</small>
    </div>
    <div class="access">
      if account.began is some(grant) { <p class="began">{grant_text(grant)}</p> }
      if account.from_researcher is some(grant) {
        <p class="danger">"{grant.manager}, who ordered this set, gave this account its access."</p>
        if grant != account.began { <small>{grant_text(grant)}</small> }
      }
    </div>
  </li>
}

table means_label(means: Means) -> Str {
  :invitation  => "Invited"
  :role_change => "Made a technician"
  :enabling    => "Enabled"
}

fn grant_text(grant: ShownGrant) -> Text {
  "{means_label(grant.means)} by {grant.manager}, {locale.date_time(grant.at)}"
}
