// Correcting a pen's treatment to animals that the records don't have in that pen.
import test_tabs { BrowserTab, css, role }
import server/scenarios
import ./crew { Yard, stocked_yard }
import ./main { march, play }

with scenarios, test_tabs

// 202 visited Pen 1 on February 28, when an unknown animal there was treated.
fn correcting_pen_1(yard: Yard) -> BrowserTab {
  yard.move(0, "Pen 1", "202", is_visit: true)
  yard.vet.open_tab("/treatments/{yard.treat_pen(0, "Pen 1", 28)}/correct")
}

fn warning(tab: BrowserTab) -> Text { tab.texts(css(".absent-warning")).join(" ") }

fn warning_of(tags: [Text], pen: Str, day: Int) -> Text {
  if tags.is_empty() { return "" }
  "By the records, {tags.join(", ")} {if tags.size == 1 { "wasn't" } else { "weren't" }} in {pen} on Feb {28 + day}, 2027. Check before you save, since this will no longer hold the rest of that pen."
}

test "correcting a pen's treatment to an animal that wasn't there warns, and can be saved" {
  play(() => {
    yard = stocked_yard()
    tab = correcting_pen_1(yard)
    tab.click("I read its tag")
    for tag in ["101", "202", "999"] {
      tab.type("Ear tag", tag)
      expect warning(tab) == ""
    }

    tab.type("Ear tag", "201")
    expect warning(tab) == warning_of(["201"], "Pen 1", 0)
    tab.press("enter")
    expect yard.held() == "201"
  })
}

test "correcting it to a group warns of just those that weren't there, typed or ticked" {
  is_ticked = each(false, true)
  play(() => {
    yard = stocked_yard()
    tab = correcting_pen_1(yard)
    tab.click("A group of animals")
    tab.type("Ear tags", if is_ticked { "101 202" } else { "101 201 202" })
    if is_ticked {
      tab.type("Or tick them in a pen", yard.pen("Pen 2"))
      tab.click(role(:checkbox, "201"))
    }

    expect warning(tab) == warning_of(["201"], "Pen 1", 0)
    tab.type("Given on", "{march(-1)}")
    expect warning(tab) == warning_of(["201", "202"], "Pen 1", -1)
    tab.click("One of them")
    tab.click("Save correction")
    expect yard.held() == "101 201 202"
  })
}

test "a new treatment, or a correction of one that named its animal, has no pen to warn of" {
  play(() => {
    yard = stocked_yard()
    tab = yard.vet.open_tab(
      each("/treatments/new", "/treatments/{yard.treat(0, "101", 18)}/correct")
    )
    tab.click("Its tag was unreadable")
    tab.type("Pen it was in", yard.pen("Pen 1"))
    tab.click("I read its tag")
    tab.type("Ear tag", "201")
    expect warning(tab) == ""
  })
}
