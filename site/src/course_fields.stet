// When a course of medicated feed ends, on the veterinarian's form.
import calls
import time

// It starts with neither a last day nor "still running", so that nobody saves one by accident.
pub data CourseEnd { is_running: Bool = false, last: time.Date? = none }

// It's none for a course that's still running. Fails if neither has been entered.
pub fn CourseEnd.last_day(self) -> time.Date? {
  if @is_running { return none }
  @last else fail calls.invalid("Enter the last day.", field: "last")
}

pub view CourseEndFields(edit end: CourseEnd, today: time.Date) {
  <label>
    <input type="checkbox" checked={edit @end.is_running}/>
    "Still running: the pen is on this feed now"
  </label>
  if not @end.is_running {
    <div class="pair">
      <div>
        <label>
          "Last day" <input name="last" type="date" value={edit @end.last} max="{today}" required/>
        </label>
      </div>
    </div>
  }
}
