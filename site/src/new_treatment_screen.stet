// The screen where the veterinarian records a treatment.
import router
import widgets/toasts
import ../../src/calendar
import ../../src/pens
import ../../src/treatments { Dose, NewTreatment }
import ./shell { Shell }
import ./subject_entry { Original, ToSave }
import ./treatment_form { TreatmentForm }

view NewTreatmentScreen(tag: Text = "") at "/treatments/new" in Shell {
  live today = await Server.calendar.today()
  live yard_pens = await Server.pens.list()

  <title>"Record a treatment"</title>
  <h1>"Record a treatment"</h1>
  <TreatmentForm
    today={@today}
    yard_pens={@yard_pens}
    original={Original { subject: :tag(tag) }}
    save="Record treatment"
    on.save={
      (ToSave { subject, .. }, Dose { date, medicine, wait_days, note }) = value
      id = await Server.treatments.record(NewTreatment { date, subject, medicine, wait_days, note })
      toasts.show("The treatment is recorded.", kind: :success)
      router.push("/treatments/{id}")
    }
  />
}
