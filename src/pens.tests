import test_tabs { css }
import server/scenarios
import ./main { play }
import ./people { invited }

with scenarios, test_tabs

test "a hand adds and renames pens, which are listed in the order that people count" {
  play(() => {
    tab = invited("hank").0.open_tab("/settings")
    for name in ["Pen 10", " Pen 2 ", "Sick pen"] {
      tab.type("New pen", name)
      tab.click("Add pen")
    }

    tab.click("Rename Sick pen")
    tab.type("Name", "Hospital")
    tab.click("Save")
    expect tab.texts(css(".list p")) == ["Hospital", "Pen 2", "Pen 10"]

    tab.type("New pen", "HOSPITAL")
    tab.click("Add pen")
    expect tab.is_visible("There's already a pen called HOSPITAL.")
  })
}

test "the veterinarian can see the pens but can't add one" {
  play(() => {
    (vet, _) = invited("vera", :vet)
    expect not vet.open_tab("/settings").is_visible("Add pen")
    expect vet.send(Server.pens.add("Pen 1")) fails e
      and e.message == "Only a ranch hand or the owner can do that."
  })
}
