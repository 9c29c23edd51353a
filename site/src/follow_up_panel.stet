// What has been done about a shipment's flags, and the form that adds to that.
import calls
import locale
import ../../src/follow_ups { FollowUps }

pub view FollowUpPanel(shipment_id: Str, history: FollowUps, may_add: Bool) {
  live decision = calls.deciding_on(history.open_causes)

  <section>
    <h2>"What's been done"</h2>
    if history.done.is_empty() {
      <p class="muted">"Nothing yet. Whoever took this load needs to be told."</p>
    }
    <ul class="list follow-ups">
      for done in history.done {
        <li>
          <div>
            <p>{done.action else "Followed up"}</p>
            <small>"{done.author}, {locale.date_time(done.entered_at)}"</small>
          </div>
        </li>
      }
    </ul>
    if may_add {
      <form
        class="screen-only"
        on.submit={
          await Server.follow_ups.add(shipment_id, @decision.seen, form)
          form.reset()
        }
      >
        <div>
          <label>
            "What did you do about it?"
            <textarea
              name="action"
              rows="2"
              placeholder="Who you called, and what they said"
              required
            ></textarea>
          </label>
        </div>
        <button class="primary">"Save follow-up"</button>
      </form>
    }
  </section>
}
