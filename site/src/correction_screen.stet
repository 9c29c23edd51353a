// The screen where the veterinarian corrects a treatment.
import router
import widgets/combobox { Option }
import widgets/toasts
import ../../src/calendar
import ../../src/pens
import ../../src/treatment { WaitDays }
import ../../src/treatment_book
import ../../src/treatments
import ./shell { Shell }
import ./standing { is_running_course }
import ./subject_entry { Original, ToSave }
import ./treatment_form { Start, TreatmentForm }

view CorrectionScreen(id: Text) at "/treatments/{id}/correct" in Shell {
  live today = await Server.calendar.today()
  live yard_pens = await Server.pens.list()
  live record = await Server.treatment_book.one(id)
  live hold = @record.treatment.hold
  live is_running = is_running_course(@hold)

  // The form keeps what it was opened with, even once this screen has heard of an ending.
  var was_running = @is_running

  <title>"Correct a treatment"</title>
  <header>
    <hgroup>
      <h1>"Correct a treatment"</h1>
      <p>"The old record is struck out and stays in the log. This one takes its place."</p>
    </hgroup>
  </header>
  if @was_running and not @is_running {
    <div class="alert warning alert-row" role="alert">
      <p>"This course was ended after you opened it, so this correction can't be saved."</p>
      <button class="small" on.click={@was_running = false}>"Start again"</button>
    </div>
  }
  <TreatmentForm
    key={@was_running}
    today={@today}
    yard_pens={@yard_pens}
    original={Original {
      subject: @record.subject,
      reached: @record.reached.map(it => Option { value: it.id, label: it.tag }),
    }}
    start={Start {
      medicine: @hold.medicine,
      date: @hold.date,
      wait_days: WaitDays.of(@hold.wait_days),
      note: @record.entry.note,
    }}
    save="Save correction"
    on.save={
      (ToSave { new_subject, .. }, dose) = value
      new_id = await Server.treatments.correct(id, dose, new_subject, @was_running)
      toasts.show("The treatment is corrected.", kind: :success)
      router.push("/treatments/{new_id}")
    }
  />
}
