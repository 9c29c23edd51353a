// Asks why a record is being undone. The answer goes in the log.
import widgets/dialog
import ../../src/entry { Reason }
import ./layout { Field }

// It closes once `on.accept` has worked. A refusal is shown in it instead.
pub view ReasonDialog(
  title: Str,
  accept: Str,
  children: view(),
  choices: view(),
  on.accept: Reason,
  on.close,
) {
  action send(reason: Reason) {
    skip if running

    await on.accept(reason)
    await on.close()
  }

  <dialog.Dialog aria-label={title} on.close={on.close()}>
    <form on.submit={send(form)}>
      <hgroup><h2>{title}</h2><p>children()</p></hgroup>
      choices()
      <Field label="Why?" name="reason" autocomplete="off" required autofocus/>
      <footer>
        <button class="danger">{accept}</button>
        <button type="button" on.click={on.close()}>"Cancel"</button>
      </footer>
    </form>
  </dialog.Dialog>
}
