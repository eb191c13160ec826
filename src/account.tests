import test_tabs { BrowserTab, css, open_tab }
import server/scenarios { anonymous, becomes_true, checkpoint, wait }
import ./helpers/accounts { joined, mailed_code, post_join, sign_in_by_form, signed_in }
import ./helpers/actions { code_of, start_dumplings, totals_in }
import ./helpers/families { Kitchen, party_family }
import ./main { play }

test "signing in takes the right password, which its owner can change" with scenarios, test_tabs {
  play(() => {
    (_, tab) = (joined("ann"), open_tab("/"))
    sign_in_by_form(tab, "ann", "a-wrong-one")
    expect tab.is_visible("Those details don't match an account.")
    sign_in_by_form(tab, "ann", "a-password")
    tab.visit("/account")
    tab.type("Current password", "a-password")
    tab.type("New password", "another-password")
    tab.click("Change password")
    expect tab.is_visible("Your password has been changed.")
  })
}

test "what's typed on one device outlasts a change of password on another"
    with scenarios, test_tabs {
  play(() => {
    Kitchen { id, ann, bo, .. } = party_family()
    laptop = bo.open_tab("/recipes/{id}/mine")
    laptop.type("Water", "510")

    phone = signed_in("Bo").open_tab("/account", browser: "phone")
    phone.type("Current password", "a-password")
    phone.type("New password", "another-password")
    phone.click("Change password")
    expect becomes_true(1m, () => laptop.is_visible("Your session has ended."))

    sign_in_by_form(laptop, "Bo", "another-password")
    expect laptop.value("Water") == "510"
    laptop.click("Save my version")
    expect totals_in(ann, id) == [162.5, 110, 157.5]
  })
}

test "nobody joins without the code that was mailed to their address" with scenarios {
  play(() => {
    since = checkpoint()
    _ = post_join("ann", none)
    expect post_join("bo", mailed_code("ann", since)).contains("That code is wrong")
    expect anonymous().send(Server.account.sign_in("bo@example.com", "a-password")) fails _
  })
}

test "signing out clears every tab" with scenarios, test_tabs {
  play(() => {
    ann = joined("Ann")
    (tab, other) = (ann.open_tab("/recipes/{start_dumplings(ann)}"), ann.open_tab("/"))
    other.click("Menu for Ann")
    other.click("Sign out")
    expect tab.is_visible("Sign in") and not tab.screen().contains("Dumplings")
  })
}

// ## When the code doesn't come

const wrong_code = "That code is wrong or has expired."

// Opens an invitation, and asks for a code for `mailbox`. Returns the tab and that code.
fn start_joining(name: Str, mailbox: Str) -> (BrowserTab, Text) {
  ann = joined("Ann")
  id = start_dumplings(ann)
  tab = open_tab("/join/{id}/{code_of(ann, id)}")
  tab.type("Email", "{mailbox}@example.com")
  tab.type("Name", name)
  tab.type("Password", "a-password")
  code = code_after(tab, "Create my account", mailbox)
  (tab, code)
}

fn code_after(tab: BrowserTab, button: Str, mailbox: Str) -> Text {
  since = checkpoint()
  tab.click(button)
  mailed_code(mailbox, since)
}

fn enter_code(tab: BrowserTab, code: Str) {
  tab.type("Code", code)
  tab.click("Create my account")
}

test "a mistyped address is corrected with no reload, and takes its own code"
    with scenarios, test_tabs {
  play(() => {
    (tab, first_code) = start_joining("Rosa", "rsoa")
    invitation = tab.address()
    tab.type("Email", "rosa@example.com")
    expect tab.value("Name") == "Rosa" and tab.value("Password") == "a-password"
    enter_code(tab, first_code)
    expect tab.is_visible(wrong_code)

    enter_code(tab, code_after(tab, "Send a new code", "rosa"))
    expect tab.address() == invitation and tab.value("Your name in the tree") == "Rosa"
    expect signed_in("rosa").send(Server.account.my_name()) == "Rosa"
  })
}

test "sending the form with no code asks for one only if the address has been corrected"
    with scenarios, test_tabs {
  play(() => {
    (tab, _) = start_joining("Rosa", "rsoa")
    since = checkpoint()
    tab.click("Create my account")
    wait(30s)
    expect tab.count(css(".field-error")) == 1
    expect since.outgoing_calls("MAIL rsoa@example.com").is_empty()

    tab.type("Email", "rosa@example.com")
    code = code_after(tab, "Create my account", "rosa")
    expect tab.has_text(css(".hint"), "It went to rosa@example.com")
    enter_code(tab, code)
    expect tab.value("Your name in the tree") == "Rosa"
  })
}

test "a code that has expired is replaced on the same form" with scenarios, test_tabs {
  play(() => {
    (tab, code) = start_joining("Tom", "tom")
    wait(2h)
    enter_code(tab, code)
    expect tab.is_visible(wrong_code)

    new_code = code_after(tab, "Send a new code", "tom")
    expect tab.is_visible("We've emailed you a new code.")
    expect tab.value("Code") == "" and not tab.is_visible(wrong_code)
    enter_code(tab, new_code)
    expect tab.value("Your name in the tree") == "Tom"
  })
}

const too_long_address = "{"rosa".repeat(70)}@example.com"

test "an address that the browser or the server refuses can be corrected too"
    with scenarios, test_tabs {
  broken = each("rosa@", too_long_address)
  play(() => {
    (tab, _) = start_joining("Rosa", "rsoa")
    tab.type("Email", broken)
    tab.click("Send a new code")
    expect tab.count(css(".field-error, .form-error")) == 1
      and tab.is_visible("We've emailed you a code.")

    tab.type("Email", "rosa@example.com")
    enter_code(tab, code_after(tab, "Send a new code", "rosa"))
    expect tab.value("Your name in the tree") == "Rosa"
  })
}

// Ann's address already has an account.
type Mailbox = rosa | rsoa | ann
type Mishap = retype(Mailbox) | broken_address | guess | dawdle | ask_again | ask_offline
type Mishaps = List<Mishap> where it.size <= 3

test "whatever has gone wrong, the same form still leads to an account" (
  first: Mailbox,
  mishaps: Mishaps,
) with scenarios, test_tabs {
  set_time_limit(5m)
  play(() => {
    (tab, _) = start_joining("Rosa", first.name)
    for mishap in mishaps {
      match mishap {
        :retype(mailbox) => tab.type("Email", "{mailbox.name}@example.com")
        :broken_address => tab.type("Email", too_long_address)
        :guess => enter_code(tab, "aaaa-aaaa-aaaa")
        :dawdle => wait(2h)
        :ask_again => tab.click("Send a new code")
        :ask_offline => {
          tab.set_network(:offline)
          tab.click("Send a new code")
          wait(1m)
          tab.set_network(:ok)
        }
      }

      wait(30s)
    }

    tab.type("Email", "rosa@example.com")
    enter_code(tab, code_after(tab, "Send a new code", "rosa"))
    expect tab.value("Your name in the tree") == "Rosa"
    expect signed_in("rosa").send(Server.account.my_name()) == "Rosa"
  })
}

test "asking again stops at five codes, and reads the same if the address has an account"
    with scenarios, test_tabs {
  play(() => {
    _ = joined("bo")
    wait(2h)
    screens = ["bo", "cy"].map(mailbox => {
      (tab, since) = (open_tab("/", browser: mailbox), checkpoint())
      tab.click("Create an account")
      tab.type("Email", "{mailbox}@example.com")
      tab.type("Name", "Someone")
      tab.type("Password", "a-password")
      var seen = ""
      for press in 0..8 {
        tab.click(if press == 0 { "Create my account" } else { "Send a new code" })
        wait(20s)
        seen += tab.screen().replace("{mailbox}@", "@")
      }

      expect since.outgoing_calls("MAIL {mailbox}@example.com").size == 5
      wait(12m)
      _ = code_after(tab, "Send a new code", mailbox)
      seen
    })

    expect screens[0] == screens[1]
  })
}
