// The first screen: the state of the whole yard today.
import icons { Icon }
import locale
import time
import extra/data_table { Query }
import ../../share/jobs { Job }
import ../../share/tags
import ../../src/account
import ../../src/calendar
import ../../src/courses
import ../../src/herd { ListedAnimal }
import ../../src/pens { ListedPen }
import ./dates { days_between }
import ./shell { Shell }
import ./standing
import ./words

view YardScreen() at "/" in Shell {
  live me = await Server.account.me()
  live today = await Server.calendar.today()
  live yard_pens = await Server.pens.list()
  live animals = await Server.herd.list()
  live fed_pen_ids = await Server.courses.running_pens()
  live held = @animals.filter(animal => standing.status(animal, @today) is :held)

  <title>"The yard"</title>
  <header>
    <hgroup><h1>"The yard"</h1><p>{locale.date(@today, :full)}</p></hgroup>
    if not @yard_pens.is_empty() { <Shortcuts jobs={@me.jobs}/> }
  </header>
  if @yard_pens.is_empty() {
    <FirstSteps jobs={@me.jobs}/>
  } else {
    <Totals head_count={@animals.size} held={@held} today={@today}/>
    <div class="columns">
      <section class="wide">
        <h2>"Pens"</h2>
        <ul class="pens">
          for pen in @yard_pens {
            <PenCard
              pen={pen}
              head_count={@animals.count(animal => animal.pen_id == pen.id)}
              held_count={@held.count(animal => animal.pen_id == pen.id)}
              is_on_feed={@fed_pen_ids.has(pen.id)}
              may_move={@me.jobs.has(:handle_cattle)}
            />
          }
        </ul>
      </section>
      <section><h2>"Coming clear"</h2><ComingClear held={@held} today={@today}/></section>
    </div>
  }
}

// The first of these is the person's main job.
view Shortcuts(jobs: List<Job>) {
  <div class="row">
    if jobs.has(:handle_cattle) {
      <a class="button primary" href="/moves/new">
        <Icon name={icons.arrow_right_left}/>"Record a move"
      </a>
      <a class="button" href="/arrivals/new"><Icon name={icons.log_in}/>"Record an arrival"</a>
    }
    if jobs.has(:treat) {
      <a class="button" class.primary={jobs.first() == :treat} href="/treatments/new">
        <Icon name={icons.syringe}/>
        "Record a treatment"
      </a>
    }
    if jobs.has(:ship) {
      <a class="button" class.primary={jobs.first() == :ship} href="/animals?filter=status:clear">
        <Icon name={icons.truck}/>
        "Ship cattle"
      </a>
    }
  </div>
}

view FirstSteps(jobs: List<Job>) {
  <div class="card stack form-card">
    <h2>"The yard is empty"</h2>
    if jobs.has(:handle_cattle) {
      <ol class="steps">
        <li><a href="/settings">"Name your pens"</a>", and check the yard's time zone."</li>
        <li><a href="/arrivals/new">"Record the cattle"</a>" that are in them, by ear tag."</li>
        if jobs.has(:run_yard) {
          <li>
            <a href="/people">"Invite"</a>" your ranch hands, veterinarian and shipping manager."
          </li>
        }
      </ol>
    } else {
      <p>"Once a ranch hand has recorded the pens and the cattle, you'll see them here."</p>
    }
  </div>
}

view Totals(head_count: Int, held: List<ListedAnimal>, today: time.Date) {
  live soon_count =
    held.count(it => it.clear_on is some(:on(date)) and days_between(today, date) <= 7)

  <dl class="stats">
    <div><dt>"On the yard"</dt><dd>{head_count.with_commas()}</dd></div>
    <div>
      <dt>"Clear to ship"</dt><dd class="success">{(head_count - held.size).with_commas()}</dd>
    </div>
    <div><dt>"Held"</dt><dd class="warning">{held.size.with_commas()}</dd></div>
    <div><dt>"Clearing within a week"</dt><dd>{@soon_count.with_commas()}</dd></div>
  </dl>
}

view PenCard(pen: ListedPen, head_count: Int, held_count: Int, is_on_feed: Bool, may_move: Bool) {
  live clear_count = head_count - held_count

  <li class="card pen">
    <h3>
      <a href="/animals?filter={Query {}.with_filter("pen", pen.name, true).filter}">{pen.name}</a>
    </h3>
    <span class="muted">
      if head_count == 0 { "Empty" } else { "{head_count} head" }
    </span>
    if is_on_feed {
      <div class="on-feed"><span class="badge warning">"On medicated feed"</span></div>
    }
    <div class="share" aria-hidden="true">
      if @clear_count > 0 {
        <span class="share-clear" style.flex-grow="{@clear_count}"></span>
      }
      if held_count > 0 {
        <span class="share-held" style.flex-grow="{held_count}"></span>
      }
    </div>
    <p>"{@clear_count} clear, {held_count} held"</p>
    if may_move and head_count > 0 {
      <a class="move-link" href="/moves/new?from={pen.id}" aria-label="Move from {pen.name}">
        "Move"
      </a>
    }
  </li>
}

const most_dates = 8

view ComingClear(held: List<ListedAnimal>, today: time.Date) {
  live dates = Set.of(held.filter_map(animal => animal.clear_on?.date())).keys().sorted()
  live on_feed_count = held.count(animal => animal.clear_on == :on_feed)

  if held.is_empty() { <p class="empty">"No animal is being held."</p> }
  <ul class="list coming-clear">
    for date in @dates[..min(@dates.size, most_dates)] key date {
      clearing = held.filter(animal => animal.clear_on?.date() == date).map(animal => animal.tag)
      <li>
        <div>
          <strong>
            "{locale.date(date, :short_weekday)}, {locale.date(date, :month_and_day)}"
          </strong>
          <span class="muted">" {words.days_away(date, today)}"</span>
          <small>{tags.summary(clearing, limit: 4)}</small>
        </div>
        <span class="badge">"{clearing.size} head"</span>
      </li>
    }
  </ul>
  if @on_feed_count > 0 {
    <p class="muted">
      "Held on medicated feed, with no clear date: {@on_feed_count.with_commas()} head."
    </p>
  }
  if not held.is_empty() {
    <a href="/animals?filter=status:held&sort=clear_on">"See every held animal"</a>
  }
}
