// The flags that a load once had, and the change that took each away.
import calls
import locale
import ../../src/withdrawals { WithdrawnFlag }
import ./words

pub view WithdrawalsPanel(shipment_id: Str, lines: List<WithdrawnFlag>, may_mark: Bool) {
  live unseen_changes = Set.of(lines.filter(it => it.seen is none).map(it => it.change_id)).keys()
  live decision = calls.deciding_on(@unseen_changes)

  <section>
    <h2>"Flags that were withdrawn"</h2>
    <ul class="list withdrawals">
      for line in lines key (line.change_id, line.animal_id, line.hold.treatment_id) {
        <WithdrawnRow line={line}/>
      }
    </ul>
    if may_mark and not @unseen_changes.is_empty() {
      <div class="row screen-only">
        <button on.click={await Server.withdrawals.mark_seen(shipment_id, @decision.seen)}>
          "Mark as seen"
        </button>
      </div>
    }
  </section>
}

view WithdrawnRow(line: WithdrawnFlag) {
  <li>
    <a class="tag" href="/animals/{line.animal_id}">{line.tag}</a>
    <div>
      <p>
        <strong>"Flag withdrawn. "</strong>
        "It was for "
        <a href="/treatments/{line.hold.treatment_id}">{words.dose(line.hold)}</a>
        "."
      </p>
      <small>"{line.change}. Entered by {line.author}, {locale.date_time(line.entered_at)}."</small>
      if line.seen is some(seen) {
        <small>"Seen by {seen.name}, {locale.date_time(seen.at)}."</small>
      }
    </div>
    if line.seen is none { <span class="badge warning">"Not seen yet"</span> }
  </li>
}
