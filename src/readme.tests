// Plays the example in README.md, click by click. Change the two together.
import test_tabs { css, open_tab, role }
import server/scenarios { checkpoint, wait }
import ./main { play }
import ./scenes { all_mail, email_of, mailed_code, sign_in_by_form }

// What the example's command prints.
fn zone_at_eight() -> Text {
  behind = (Clock.now().seconds() / 3600 + 4) % 24 - 12
  "Etc/GMT{if behind < 0 { "" } else { "+" }}{behind}"
}

test "the README's example runs as it's shown, by day or by night" with scenarios, test_tabs {
  set_time_limit(5m)
  play(() => {
    wait(each(0h, 11h))
    (office, phone, since) = (open_tab("/"), open_tab("/", browser: "private"), checkpoint())
    sign_in_by_form(office, "admin", "a-password")
    office.click("Rest rule")
    office.type("Time zone", zone_at_eight())
    office.click(role(:option, zone_at_eight()))
    office.click("Save the rule")

    office.click("People")
    for name in ["Ann", "Bo"] {
      office.click("Invite someone")
      office.type("Their name", name)
      office.type("Their email", email_of(name))
      office.click("Invite")
    }

    office.click("Shifts")
    office.click("Add a shift")
    office.type("Shift name", "Support desk")
    office.type("Engineer", office.attribute(css("option", text: "Ann"), "value") else never)
    office.type("Start", "10:00")
    office.type("End", "14:00")
    office.click("Add shift")

    for name in ["Bo", "Ann"] {
      phone.visit("/reset#{mailed_code(name, since)}")
      phone.type("Password", "a-long-password")
      phone.click("Set password")
      phone.click("Sign in with it")
    }

    sign_in_by_form(phone, "Ann", "a-long-password")
    phone.click("Log an earlier interruption")
    phone.type("Start", "03:00")
    phone.type("End", "03:10")
    phone.click("Log it")
    expect phone.is_visible("Rest until 11:10 AM")

    before_cover = checkpoint()
    office.click("Today")
    expect office.texts(css(".gap")) == ["10:00 AM – 11:10 AM · Ann is resting until 11:10 AM"]
    office.click(css("button.assign"))
    office.click(role(:radio, "Bo"))
    office.click("Assign")
    expect office.texts(css(".part")) == ["Bo covering 10:00 AM – 11:10 AM"]
    mail = all_mail(before_cover)
    expect mail.size == 1 and mail[0].starts_with("Bo: You're covering Support desk for Ann")
  })
}
