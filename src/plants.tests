import test_tabs { css, open_tab }
import server/scenarios
import ./account { join_by_form, joined, signed_in }
import ./main { play }

test "an instructor adds plants, and the newest comes first" with scenarios, test_tabs {
  play(() => {
    tab = signed_in("admin").open_tab("/")
    for name in ["Quarry", "Mill"] {
      tab.type("Name of a new plant", name)
      tab.click("Add plant")
      tab.click("Plants")
    }

    expect tab.texts(css(".tile h3")) == ["Mill", "Quarry"]
  })
}

test "someone who joins is a trainee, and can't add a plant" with scenarios, test_tabs {
  play(() => {
    tab = open_tab("/")
    join_by_form(tab, "ann")
    expect tab.is_visible("Sign out") and not tab.is_visible("Add plant")
    expect joined("bo").send(Server.plants.create("Mine")) fails e and e.kind is :forbidden
  })
}

test "the sample quarry is drawn whole, with its backups switched off" with scenarios, test_tabs {
  play(() => {
    tab = signed_in("admin").open_tab("/")
    tab.click("Load the sample quarry")
    expect tab.count(css(".part")) == 22 and tab.count(css(".cable")) == 22
    expect tab.texts(css(".part.off .name")) == ["Changeover", "Standby breaker", "Battery switch"]
    expect tab.texts(css(".kind-conveyor .state")) == List.filled(5, "Running")
  })
}
