// An animal's pens and waits on one calendar, which shows at a glance why a pen's treatment holds
// it.
import locale
import time
import ../../share/waits { is_running }
import ../../src/dossier { Dossier, ShownStay }
import ../../src/holds { Hold }
import ./dates { days_between }

// A bar covers its first and last days.
data Bar { first: time.Date, last: time.Date }

type Tone = pen | holding | over

data Lane { label: Text, tone: Tone, bars: List<Bar> }

// `present` is today, or the day that the animal left.
pub view Timeline(dossier: Dossier, present: time.Date) {
  live lanes = pen_lanes(dossier, present) + wait_lanes(dossier, present)
  live bars = @lanes.flat_map(lane => lane.bars)
  live start = @bars.map(bar => bar.first).min() else present
  live end = max(present, @bars.map(bar => bar.last).max() else present)
  live day_count = days_between(@start, @end) + 1
  live present_at = F64(days_between(@start, present)) + 0.5

  <figure class="timeline">
    for i, lane in @lanes key i {
      <span class="lane-label">{lane.label}</span>
      <svg
        class="lane lane-{lane.tone.name}"
        viewBox="0 0 {@day_count} 10"
        preserveAspectRatio="none"
        role="img"
        aria-label={describe(lane)}
      >
        for j, bar in lane.bars key j {
          <rect
            x="{days_between(@start, bar.first)}"
            width="{days_between(bar.first, bar.last) + 1}"
            y="2"
            height="6"
          />
        }
        <line x1="{@present_at}" x2="{@present_at}" y1="0" y2="10"/>
      </svg>
    }
    <p class="axis muted"><span>{locale.date(@start)}</span><span>{locale.date(@end)}</span></p>
    <figcaption class="muted">
      <span><i class="lane-pen"></i>"In a pen"</span>
      <span><i class="lane-holding"></i>"Waiting"</span>
      <span><i class="lane-over"></i>"Wait is over"</span>
      <span>
        <i class="present"></i>if dossier.leaving is none { "Today" } else { "The day it left" }
      </span>
    </figcaption>
  </figure>
}

fn pen_lanes(dossier: Dossier, present: time.Date) -> List<Lane> {
  var by_pen = Map<Text, List<Bar>>()
  for stay in dossier.stays {
    by_pen.get_or_insert(stay.pen, [])
      .push(Bar { first: stay.first, last: stay.last else max(stay.first, present) })
  }

  by_pen.map((pen, bars) => Lane { label: pen, tone: :pen, bars })
}

fn wait_lanes(dossier: Dossier, present: time.Date) -> List<Lane> {
  waits = dossier.animal.holds.filter(hold => hold.wait_days > 0).sorted_by(hold => hold.date)
  waits.map(hold => Lane {
    label: match hold.recipient {
      :pen(pen) | :feed(pen, _) => "{hold.medicine} in {pen}"
      else => hold.medicine
    },
    tone: if is_running(hold.clear_on, present) { :holding } else { :over },
    bars: wait_bars(hold, dossier.stays, present),
  })
}

// A wait's last day is the one before its clear date. A course has a bar for each stay on its feed,
// and one with no clear date stops at the present.
fn wait_bars(hold: Hold, stays: [ShownStay], present: time.Date) -> List<Bar> {
  end = hold.clear_on.date()?.plus_days(-1) else present
  :feed(pen, last) = hold.recipient else return [Bar { first: hold.date, last: end }]
  stays.filter(stay => stay.pen == pen).filter_map(stay => {
    (first, last_fed) = (max(stay.first, hold.date), min(stay.last else present, last else present))
    if last_fed < first { return none }
    Bar { first, last: min(end, try last_fed.plus_days(hold.wait_days - 1)) }
  })
}

fn describe(lane: Lane) -> Text {
  spans = lane.bars.map(bar => "{locale.date(bar.first)} to {locale.date(bar.last)}")
  "{lane.label}: {spans.join(", ")}"
}
