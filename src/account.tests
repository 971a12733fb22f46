import test_tabs { open_tab }
import server/scenarios { anonymous, checkpoint }
import ./main { play }
import ./people
import ./scenes/helpers/accounts {
  invisible_characters, invited, joined, mailed_code, post_join, sign_in_by_form, signed_in,
}

test "signing in takes the right password, which its owner can change" with scenarios, test_tabs {
  play(() => {
    (_, tab) = (joined("ann"), open_tab("/"))
    sign_in_by_form(tab, "ann", "a-wrong-one")
    expect tab.is_visible("Those details don't match an account.")
    sign_in_by_form(tab, "ann", "a-password")
    tab.visit("/account")
    tab.type("Current password", "a-password")
    tab.type("New password", "another-password")
    tab.click("Change password")
    expect tab.is_visible("Your password has been changed.")
  })
}

test "nobody joins without the code that was mailed to their address" with scenarios {
  play(() => {
    since = checkpoint()
    _ = post_join("ann", none)
    code = if anyone_may_join { mailed_code("ann", since) } else { "" }
    refusal = if anyone_may_join { "That code is wrong" } else { "You need an invitation" }
    expect post_join("bo", code).contains(refusal)
    expect anonymous().send(Server.account.sign_in("bo@example.com", "a-password")) fails _
  })
}

test "nobody is renamed, joins or is invited as You or Someone" with scenarios {
  name: UserName = each(" YOU ", "someone", "You\u{200b}")
  play(() => {
    (admin, (bo, _)) = (signed_in("admin"), invited("Bo"))
    replies = [
      bo.post_call(Server.account.rename(Edit.of("Bo", name))),
      anonymous().post_call(Server.account.join(name, "cy@example.com", "a-password", none)),
      admin.post_call(Server.people.invite(name, "di@example.com", :gardener)),
    ]
    for reply in replies {
      expect reply.status() == 400 and reply.contains("Choose another name")
    }

    expect admin.send(Server.people.list()).map(person => person.name) == ["Coordinator", "Bo"]
    expect bo.send(Server.account.rename(Edit.of("Bo", "Youssef"))) == "Youssef"
  })
}

test "no invisible character, wherever it's put, lets anyone be You or Someone" {
  (name, hidden) = (each(" You ", "someone"), invisible_characters())
  expect hidden.has('\u{200b}') and hidden.has('\u{e0fff}')
  for c in hidden {
    for at in 0..=name.size { expect check_new_name("{name[..at]}{c}{name[at..]}") fails _ }
  }
}

test "the account's form explains a refused name" with scenarios, test_tabs {
  play(() => {
    tab = invited("Bo").0.open_tab("/account")
    tab.type("The name that other gardeners see", "you")
    tab.click("Change name")
    expect tab.screen().contains("Choose another name.")
  })
}
