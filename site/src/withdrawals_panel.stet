// The flags that a load once had, and the change that took each away.
import locale
import ../../src/withdrawals { WithdrawnFlag }
import ./words

pub view WithdrawalsPanel(lines: List<WithdrawnFlag>) {
  <section>
    <h2>"Flags that were withdrawn"</h2>
    <ul class="list withdrawals">
      for line in lines key (line.change_id, line.animal_id, line.hold.treatment_id) {
        <WithdrawnRow line={line}/>
      }
    </ul>
  </section>
}

view WithdrawnRow(line: WithdrawnFlag) {
  <li>
    <a class="tag" href="/animals/{line.animal_id}">{line.tag}</a>
    <div>
      <p>
        <strong>"Flag withdrawn. "</strong>
        "It was for "
        <a href="/treatments/{line.hold.treatment_id}">{words.dose(line.hold)}</a>
        "."
      </p>
      <small>"{line.change}. Entered by {line.author}, {locale.date_time(line.entered_at)}."</small>
    </div>
  </li>
}
