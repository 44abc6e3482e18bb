import test_tabs { css, open_tab }
import server/scenarios { anonymous }
import ./account { join_by_form, joined }
import ./main { play }

with scenarios

pub fn details_of(name: Str, area: Str = "Lower Wend") -> LabDetails {
  LabDetails { name, town: "{name} Town", area, phone: "555-0100" }
}

test "a newcomer registers a lab, which then waits to be admitted" with test_tabs {
  play(() => {
    tab = open_tab("/")
    join_by_form(tab, "ann")
    tab.type("Lab name", " ")
    tab.type("Town", "Alder")
    tab.type("Area", "Lower Wend")
    tab.type("Emergency phone", "555-0100")
    tab.click("Register")
    expect tab.is_visible("Enter a name of up to 100 characters.")

    tab.type("Lab name", "Alder Water Lab")
    tab.click("Register")
    expect tab.texts(css("h1")) == ["Alder Water Lab"]
    expect tab.has_text(css(".alert"), "hasn't admitted your lab yet")
  })
}

test "a person registers one lab, and a visitor none" {
  play(() => {
    (ann, registering) = (joined("ann"), Server.labs.register(details_of("Alder")))
    _ = ann.send(registering)
    expect ann.send(registering) fails e and e.message.contains("You already belong to a lab")
    expect anonymous().send(registering) fails e and e.kind is :signed_out
  })
}
