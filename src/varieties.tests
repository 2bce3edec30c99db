import test_tabs
import server/scenarios { anonymous }
import ./main { play }
import ./station { add_lot, add_variety, place, researcher, rows, technician, with_one_lot }

with scenarios

test "a technician adds a variety, and corrects its name" with test_tabs {
  play(() => {
    tab = technician().open_tab("/varieties")
    expect tab.is_visible("There are no varieties yet.")
    tab.click("Add a variety")
    tab.type("Name", "Apx")
    tab.type("Species", "Tall fescue")
    tab.click("Add")
    tab.click("Edit Apx")
    tab.type("Name", "Apex")
    tab.click("Save")
    expect rows(tab) == ["Apex Tall fescue 0 0 g"]
  })
}

test "two varieties can't share a name, whatever its case" with test_tabs {
  play(() => {
    tom = technician()
    _ = (add_variety(tom, "Apex"), add_variety(tom, "Borealis"))
    expect add_variety(tom, " APEX") fails e
      and e.message == "There's already a variety called Apex."

    tab = tom.open_tab("/varieties")
    tab.click("Edit Borealis")
    tab.type("Name", "apex")
    tab.click("Save")
    expect tab.is_visible("There's already a variety called Apex.")
  })
}

test "a researcher can only read the varieties, and a visitor can't" with test_tabs {
  play(() => {
    (ann, apex) = (researcher(), add_variety(technician(), "Apex"))
    tab = ann.open_tab("/varieties")
    expect tab.is_visible("Apex")
    expect not tab.is_visible("Add a variety") and not tab.is_visible("Edit Apex")

    details = VarietyDetails { name: "Apex", species: "Tall fescue" }
    expect add_variety(ann, "Borealis") fails e and e.kind is :forbidden
    expect ann.send(Server.varieties.update(apex, Edit.of(details, details))) fails e
      and e.kind is :forbidden
    expect anonymous().send(Server.varieties.list()) fails e and e.kind is :signed_out
  })
}

test "a variety's free seed leaves out what's ordered, and a lot that's dead" with test_tabs {
  play(() => {
    (tom, ann, apex, _) = with_one_lot(1_000)
    _ = place(ann, apex, 4)
    _ = (add_lot(tom, apex, "A2", 900), add_lot(tom, apex, "A3", 50, germination: 0))
    _ = add_lot(tom, add_variety(tom, "Blaze", "Fine fescue"), "B1", 70)
    expect rows(ann.open_tab("/varieties"))
      == ["Apex Tall fescue 3 1,300 g", "Blaze Fine fescue 1 70 g"]
  })
}
