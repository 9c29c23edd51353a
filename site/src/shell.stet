// The frame around the screens that need an account.
import icons { Icon }
import locale
import router
import widgets/toasts
import ../../src/account
import ./layout { Layout }
import ./words
import ../../src/flags
import ../../src/withdrawals { UnseenOnLoad }

pub view Shell(children: view()) in Layout {
  live me = await Server.account.me()
  live flagged = await Server.flags.open_by_shipment()
  live withdrawn = await Server.withdrawals.unseen()

  // A hold that someone else records shows up here without a reload.
  task live { await Server.follow_changes() }

  <div class="shell side">
    <header>
      <a class="brand" href="/"><Icon name={icons.fence}/>"Clear to Ship"</a>
      <nav>
        <a href="/" aria-current={current("")}><Icon name={icons.layout_grid}/>"Yard"</a>
        <a href="/animals" aria-current={current("animals")}><Icon name={icons.tag}/>"Animals"</a>
        <a href="/treatments" aria-current={current("treatments")}>
          <Icon name={icons.syringe}/>"Treatments"
        </a>
        <a href="/shipments" aria-current={current("shipments")}>
          <Icon name={icons.truck}/>"Shipments"
        </a>
        <a href="/log" aria-current={current("log")}><Icon name={icons.book_open}/>"Log"</a>
        <a href="/settings" aria-current={current("settings")}>
          <Icon name={icons.settings}/>"Setup"
        </a>
        if @me.jobs.has(:run_yard) {
          <a class="wide-only" href="/people" aria-current={current("people")}>
            <Icon name={icons.users}/>"People"
          </a>
        }
      </nav>
      <div class="row">
        <a class="whoami" href="/account">
          {@me.name}
          <small class="muted wide-only">{words.role(@me.role)}</small>
        </a>
        <button class="ghost small" on.click={Server.sign_out("/")}>"Sign out"</button>
      </div>
    </header>
    <main class="flow">
      if not @flagged.is_empty() {
        <FlagBanner flagged={@flagged}/>
      }
      if not @withdrawn.is_empty() { <WithdrawalBanner loads={@withdrawn}/> }
      children()
    </main>
  </div>
  <toasts.ToastList/>
}

// Meat that was shipped too early has to be stopped quickly, so every screen says so until
// someone has followed it up.
view FlagBanner(flagged: Map<Text, Int>) {
  <div class="alert danger flag-banner screen-only" role="alert">
    <Icon name={icons.flag}/>
    <strong>
      "{flagged.values().sum().with_noun("shipped animal is", "shipped animals are")} flagged."
    </strong>
    if flagged.keys() is [only] {
      <a href="/shipments/{only}">"See the shipment"</a>
    } else {
      <a href="/shipments">"See the {flagged.size} shipments"</a>
    }
  </div>
}

// Somebody may already have called the packer about a flag, so its going has to be seen too.
view WithdrawalBanner(loads: List<UnseenOnLoad>) {
  <div class="alert warning withdrawal-banner screen-only" role="alert">
    <Icon name={icons.flag_off}/>
    <strong>"{loads.sum(it => it.count).with_noun("flag was", "flags were")} withdrawn."</strong>
    for load in loads {
      <a href="/shipments/{load.shipment_id}">
        "See the {locale.date(load.date, :month_and_day)} load to {load.destination}"
      </a>
    }
  </div>
}

fn current(section: Str) -> Literal? {
  if (router.segments().first() else "") == section { "page" } else { none }
}
