// The warning that a tag on a late record may have meant another animal.
import locale
import time
import ../../src/herd

// `advice` goes on from "If that's the one you", as in "moved, choose".
pub view FormerWearers(tags: List<Text>, date: time.Date, advice: Str) {
  live found = Server.herd.former_wearers(tags, date)

  if @found is some(others) and not others.is_empty() {
    <div class="stack former-wearers">
      for i, other in others key i {
        <p class="alert warning former-wearer" role="alert">
          "Until {locale.date(other.until)}, the records had tag {other.tag} on the animal that's now {other.tag_now}. If that's the one you {advice} {other.tag_now}."
        </p>
      }
    </div>
  }
}
