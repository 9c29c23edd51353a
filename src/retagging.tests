// What a change of ear tag does to screens that are open, and to records that come in late.
import random
import test_tabs { BrowserTab, css, role }
import server/scenarios { wait }
import ./crew { Yard, stocked_yard }
import ./main { march, play }
import ./move_form { open_move_form }
import ./herd
import ./dossier

with scenarios, test_tabs

test "a load lists the tags that will be marked, and says when one has changed" {
  play(() => {
    yard = stocked_yard()
    _ = yard.treat(0, "102", 18)
    tab = yard.shipper.open_tab("/animals")
    for tag in ["101", "201"] { tab.click("Load {tag}") }
    yard.swap_tags("101", "102")
    expect yard.held() == "101"
    expect tab.is_visible("2 animals on the load: 102, 201")

    notice = "A tag has changed since it was ticked: 101 is now 102. Check what's on the truck."
    expect tab.is_visible(notice)
    tab.click("Ship this load")
    expect tab.texts(css(".ship-dialog .tag")) == ["102", "201"] and tab.is_visible(notice)
  })
}

test "correcting a treatment's wait leaves it on its animal, whose tag has changed meanwhile" {
  play(() => {
    yard = stocked_yard()
    tab = yard.vet.open_tab("/treatments/{yard.treat(0, "101", 18)}/correct")
    tab.type("Days to wait", "21")
    yard.swap_tags("101", "102")
    expect yard.held() == "102"
    tab.click("Save correction")
    expect tab.is_visible("21 days") and yard.held() == "102"
  })
}

fn clear_dates(yard: Yard) -> List<Text> {
  yard.shipper.send(Server.herd.list()).filter_map(it => "{it.tag} {try it.clear_on?.date()}")
}

test "a correction stays with its animal when tags are swapped while the page is offline" {
  play(() => {
    yard = stocked_yard()
    tab = yard.vet.open_tab("/treatments/{yard.treat(0, "101", 18)}/correct")
    tab.type("Days to wait", "21")
    tab.set_network(:offline)
    yard.swap_tags("101", "102")
    tab.click("Save correction")
    tab.set_network(:ok)
    wait(30s)
    expect clear_dates(yard) == ["102 2027-03-21"]
  })
}

type Amendment = medicine | date | wait | note | same_tag_again | pen_and_back

fn amend(tab: BrowserTab, amendment: Amendment) {
  match amendment {
    :medicine => tab.type("Medicine", "Excede")
    :date => tab.type("Given on", "{march(-1)}")
    :wait => tab.type("Days to wait", "21")
    :note => tab.type("Note (optional)", "Left side")
    :same_tag_again => for typed in ["A", "a1"] { tab.type("Ear tag", typed) }
    :pen_and_back => {
      for choice in ["Its tag was unreadable", "I read its tag"] { tab.click(choice) }
      tab.type("Ear tag", "A1")
    }
  }
}

test "a correction that names no other animal stays with its own, whatever happens to the tags" {
  set_time_limit(3m)
  (amendment, is_offline, is_reused) = (each(Amendment.all), each(false, true), each(false, true))
  play(() => {
    yard = stocked_yard()
    yard.retag("101", "A1")
    (animal, first) = (yard.id("A1"), yard.treat(0, "A1", 18))
    tab = yard.vet.open_tab("/treatments/{first}/correct")
    amend(tab, amendment)
    if is_offline { tab.set_network(:offline) }
    yard.retag("A1", "555")
    if is_reused { yard.retag("102", "A1") }
    wait(1s)
    tab.click("Save correction")
    tab.set_network(:ok)
    wait(30s)
    holds = yard.vet.send(Server.dossier.of_animal(animal)).animal.holds
    expect yard.held() == "555" and holds.size == 1 and holds[0].treatment_id != first
  })
}

test "a correction that names another animal goes to that one" {
  play(() => {
    yard = stocked_yard()
    tab = yard.vet.open_tab("/treatments/{yard.treat(0, "101", 18)}/correct")
    is_swapped = each(false, true)
    if is_swapped { yard.swap_tags("101", "102") }
    other = if is_swapped { "101" } else { "102" }
    tab.type("Ear tag", other)
    tab.click("Save correction")
    expect yard.held() == other
  })
}

type Screen =
  | yard
  | animals
  | animal
  | load
  | load_dialog
  | move_by_link
  | move_by_pen
  | treatments
  | treatment
  | correction
  | shipment

// Opens a screen that names OLD, an animal in Pen 1.
fn open(yard: Yard, screen: Screen) -> BrowserTab {
  id = yard.id("OLD")
  treatment = yard.treat(0, "OLD", if screen is :yard { 18 } else { 1 })
  tab = yard.owner.open_tab(match screen {
    :yard => "/"
    :animals | :load | :load_dialog => "/animals"
    :animal => "/animals/{id}"
    :move_by_link => "/moves/new?animal={id}"
    :move_by_pen => "/moves/new?from={yard.pen("Pen 1")}"
    :treatments => "/treatments"
    :treatment => "/treatments/{treatment}"
    :correction => "/treatments/{treatment}/correct"
    :shipment => "/shipments/{yard.ship("OLD")}"
  })

  if screen is :load | :load_dialog { tab.click("Load OLD") }
  if screen is :load_dialog { tab.click("Ship this load") }
  if screen is :move_by_pen { tab.click("The whole pen (4 animals)") }
  tab
}

test "an open screen calls an animal by its new tag, and uses the old only to say what changed" {
  screen = each(Screen.all)
  play(() => {
    yard = stocked_yard()
    yard.arrive(0, "Pen 1", "OLD")
    tab = open(yard, screen)
    expect tab.screen().contains("OLD")
    yard.retag("OLD", "NEW")
    wait(1s)
    shown = tab.screen().replace("OLD is now NEW", "").replace("from OLD to NEW", "")
    expect shown.contains("NEW") and not shown.contains("OLD")
  })
}

// ## Late records

fn tag_warnings(tab: BrowserTab, tag: Str, day: Int) -> List<Text> {
  tab.type("Given on", "{march(day)}")
  tab.type("Ear tag", tag)
  tab.texts(css(".former-wearer"))
}

fn warning_of(tag: Str, day: Int, tag_now: Str) -> Text {
  "Until Mar {day}, 2027, the records had tag {tag} on the animal that's now {tag_now}. If that's the one you treated, enter {tag_now}."
}

test "the veterinarian is told that a tag was on another animal on the day of a late treatment" {
  play(() => {
    yard = stocked_yard()
    yard.retag("101", "555")
    yard.arrive(1, "Pen 2", "101")
    tab = yard.vet.open_tab("/treatments/new")
    expect tag_warnings(tab, "101", -3) == [warning_of("101", 1, "555")]
  })
}

// Three animals pass four tags around, one change a day.
test "the treatment and move forms name every other animal that has had a tag since that day" {
  set_time_limit(2m)
  seed = each(1..=4)
  play(() => {
    yard = stocked_yard()
    pool: List<Text> = ["101", "102", "103", "A4"]
    var rng = random.new(seed), wearing = pool[..3].map(tag => Text(tag))
    var given_up = List<(Text, Int, Int)>()  // a tag, a day and an animal
    for day in 1..=6 {
      animal = rng.below(3)
      free = pool.first_where(tag => not wearing.has(tag)) else panic("one is always spare")
      yard.retag(wearing[animal], free)
      given_up.push((wearing[animal], day, animal))
      wearing[animal] = free
      wait(24h)
    }

    tab = yard.vet.open_tab("/treatments/new")
    for tag in pool {
      for day in [0, 3, 6, 7] {
        others = given_up.filter(it => it.0 == tag and it.1 >= day and wearing[it.2] != tag)
        expect tag_warnings(tab, tag.lower_ascii(), day)
          == others.map(it => warning_of(tag, it.1, wearing[it.2]))
      }
    }

    barn = open_move_form(yard, from: "Pen 1")
    for count in 1..=3 {
      barn.click(role(:checkbox, wearing[count - 1]))
      for day in [0, 3, 6, 7] {
        barn.type("Moved on", "{march(day)}")
        others = given_up.filter(
          it => wearing[..count].has(it.0) and it.1 >= day and wearing[it.2] != it.0
        )
        expect barn.texts(css(".former-wearer")).sorted()
          == others.map(it => move_warning_of(it.0, it.1, wearing[it.2])).sorted()
      }
    }
  })
}

fn move_warning_of(tag: Str, day: Int, tag_now: Str) -> Text {
  warning_of(tag, day, tag_now).replace("treated, enter", "moved, choose")
}

test "a hand is told that a tag was on another animal on the day of a late move, and can save it" {
  play(() => {
    yard = stocked_yard()
    yard.retag("101", "555")
    yard.arrive(0, "Pen 2", "101")
    tab = open_move_form(yard, animal: "101")
    tab.type("Moved on", "{march(0)}")
    expect tab.texts(css(".former-wearer")) == [move_warning_of("101", 1, "555")]
    tab.type("To pen", yard.pen("Hospital"))
    tab.click("Record move")
    expect tab.is_visible("The move of 1 animal is recorded.")
  })
}
