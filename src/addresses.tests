import test_tabs { BrowserTab, css, open_tab }
import server/scenarios { Reply, TestClient, anonymous, as_user, checkpoint, move_clock, start }
import ./account
import ./main { play }
import ./people
import ./reset
import ./scenes {
  Scene, ann_has_applied, asks, join_by_form, joined, mailed_code, post_join, recipients, saved_as,
  sign_in_by_form, signed_in,
}
import ./statements

// ## Addresses as people type them

// A real browser can change or refuse what's typed in a field. Asking where something is on the
// screen moves a test to Chromium.
fn in_chromium(take tab: BrowserTab) -> BrowserTab {
  _ = tab.bounding_box(css("body"))
  tab
}

fn new_visitor(browser: Str) -> BrowserTab { in_chromium(open_tab("/", browser: browser)) }

fn ask_by_form(scene: Scene, address: Str) -> BrowserTab {
  tab = in_chromium(scene.applicant.open_tab("/files/{scene.file_id}"))
  tab.type("Their name", "Max")
  tab.type("Their email", address)
  tab.click("Send request")
  tab
}

fn invite_by_form(admin: TestClient, address: Str) -> BrowserTab {
  tab = in_chromium(admin.open_tab("/people"))
  tab.type("Their name", "Gil")
  tab.type("Their email", address)
  tab.type("Their role", "staff")
  tab.click("Invite")
  tab
}

fn start_joining(tab: BrowserTab, address: Str) {
  tab.click("Create an account")
  tab.type("Email", address)
  tab.type("Name", "Sam")
  tab.type("Password", "a-password")
  tab.click("Join")
}

fn write_for_ann(tab: BrowserTab) {
  tab.click("Write reference for ann, Harbor Scholarship")
  tab.click("Teacher")
  tab.type("Your statement", "Excellent.")
  tab.click("Send statement")
  expect tab.is_visible("Thank you. Your statement is in ann's file.")
}

test "mail for straße.example goes there, and not to strasse.example" with scenarios, test_tabs {
  set_time_limit(2m)
  play(() => {
    (scene, since) = (ann_has_applied(), checkpoint())
    _ = ask_by_form(scene, "max@straße.example")
    _ = invite_by_form(scene.office, "gil@straße.example")
    start_joining(new_visitor("sam's"), "sam@straße.example")
    expect recipients(since) == ["max", "gil", "sam"].map(name => "{name}@xn--strae-oqa.example")

    (max, stranger) = (new_visitor("max's"), new_visitor("a stranger's"))
    join_by_form(stranger, "max@strasse.example")
    stranger.visit("/requests")
    expect stranger.is_visible("Nobody has asked you for a reference.")
    join_by_form(max, "max@straße.example")
    write_for_ann(max)
  })
}

test "a referee at an accented domain is named and joins, each by typing it"
    with scenarios, test_tabs {
  set_time_limit(2m)
  play(() => {
    (scene, since) = (ann_has_applied(), checkpoint())
    _ = ask_by_form(scene, "mia@müller.example")
    expect recipients(since) == ["mia@xn--mller-kva.example"]
    mia = new_visitor("mia's")
    join_by_form(mia, "mia@müller.example")
    write_for_ann(mia)
  })
}

test "an address that can't be named is refused beside its field" with scenarios, test_tabs {
  set_time_limit(2m)
  address = each("åsa@example.com", "not an address")
  play(() => {
    (scene, since) = (ann_has_applied(), checkpoint())
    tab = ask_by_form(scene, address)
    expect tab.attribute("Their email", "aria-invalid") == "true"
    expect tab.count(css(".field-error")) == 1 and tab.value("Their email") == address
    expect recipients(since).is_empty() and scene.file().referees.is_empty()
  })
}

// `mailed` is from Python's punycode. Some of these differ in just what a browser may drop.
table Domain   | typed: Str              | mailed: Str {
  sharp_s      | "straße.example"        | "xn--strae-oqa.example"
  double_s     | "strasse.example"       | "strasse.example"
  final_sigma  | "οδος.example"          | "xn--pxavbm.example"
  plain_sigma  | "οδοσ.example"          | "xn--pxavbq.example"
  unjoined     | "\u{646}\u{627}\u{645}\u{647}\u{200c}\u{627}\u{6cc}.example" | "xn--mgba3gch31f060k.example"
  joined       | "\u{646}\u{627}\u{645}\u{647}\u{627}\u{6cc}.example" | "xn--mgba3gch31f.example"
  capitals     | "MÜLLER.Example"        | "xn--mller-kva.example"
  loose_accent | "cafe\u{301}.example"   | "xn--caf-dma.example"
  full_width   | "ｗｉｄｅ。example"     | "wide.example"
  symbol       | "☃.example"             | "xn--n3h.example"
  in_ascii     | "xn--bcher-kva.example" | "xn--bcher-kva.example"
}

type Form = asking | inviting | joining

test "whichever form an address is typed in, its own domain is saved and mailed"
    with scenarios, test_tabs {
  set_time_limit(5m)
  form = each(Form.all)
  play(() => {
    scene = ann_has_applied()
    for domain in Domain.all {
      (typed, since) = (" max@{domain.typed} ", checkpoint())
      tab = match form {
        :asking => ask_by_form(scene, typed)
        :inviting => invite_by_form(scene.office, typed)
        :joining => new_visitor(domain.name)
      }

      if form is :joining { start_joining(tab, typed) }
      expect recipients(since) == ["max@{domain.mailed}"]
      if form is :joining {
        tab.type("Code", mailed_code("max@{domain.mailed}", since))
        tab.click("Join")
      }

      tab.close()
    }

    saved = if form is :asking {
      scene.file().referees.map(it => it.email)
    } else {
      scene.office.send(Server.people.list())
        .map(it => it.email)
        .filter(it => it.starts_with("max"))
    }

    expect saved.sorted() == Domain.all.map(it => Text("max@{it.mailed}")).sorted()
  })
}

test "every form refuses what isn't an address, beside its field" with scenarios, test_tabs {
  set_time_limit(2m)
  play(() => {
    (admin, since) = (signed_in("admin"), checkpoint())
    tabs = ["first", "second", "third"].map(browser => new_visitor(browser))
    start_joining(tabs[0], "not an address@")
    sign_in_by_form(tabs[1], "not an address@", "a-password")
    tabs[2].click("Forgot your password?")
    tabs[2].type("Email", "not an address")
    tabs[2].click("Send a link")
    for tab in tabs + [invite_by_form(admin, "not an address")] {
      expect tab.texts(css("label + .field-error"))
        == ["Enter an email address, such as ann@example.com."]
    }

    expect recipients(since).is_empty()
  })
}

// ## Signing in with either form of a domain

const both_forms: List<Text> = ["admin@müller.example", "admin@xn--mller-kva.example"]

fn me_by_form(address: Str, password: Str) -> BrowserTab {
  tab = new_visitor("{address} with {password}")
  sign_in_by_form(tab, address, password)
  expect tab.is_visible("Account menu")
  tab
}

test "an admin at an accented domain signs in and resets, by either form"
    with scenarios, test_tabs {
  set_time_limit(2m)
  typed = each(both_forms)
  play(() => {
    start(["ADMIN_EMAIL=admin@müller.example"])
    expect me_by_form(typed, "a-password").is_visible("People")

    (tab, since) = (new_visitor("forgetful"), checkpoint())
    tab.click("Forgot your password?")
    tab.type("Email", typed)
    tab.click("Send a link")
    tab.visit("/reset#{mailed_code(typed, since)}")
    tab.type("Password", "another-password")
    tab.click("Set password")
    expect me_by_form(typed, "another-password").is_visible("People")
  })
}

test "if each form has an account, the one that was typed wins" with scenarios, test_tabs {
  set_time_limit(2m)
  play(() => {
    _ = joined(both_forms[1])
    start(["ADMIN_EMAIL=admin@müller.example"])
    expect both_forms.map(typed => me_by_form(typed, "a-password").is_visible("People"))
      == [true, false]
  })
}

test "and a third spelling means the older account" with scenarios {
  (forms, passwords) = (each(both_forms, both_forms.reversed()), ["older-secret", "newer-secret"])
  play(() => {
    for i, form in forms {
      start(["ADMIN_EMAIL={form}", "ADMIN_PASSWORD={passwords[i]}"])
    }

    expect passwords.map(it => try_signing_in("admin@müller。example", it).status()) == [200, 400]
  })
}

test "åsa@ joins, signs out and signs in" with scenarios, test_tabs {
  set_time_limit(2m)
  play(() => {
    tab = new_visitor("åsa's")
    join_by_form(tab, "åsa")
    tab.click("Account menu")
    tab.click("Sign out")
    sign_in_by_form(tab, "åsa", "a-password")
    expect tab.is_visible("Account menu")
  })
}

test "a referee signs in by either form and writes, whichever their account was saved with"
    with scenarios, test_tabs {
  set_time_limit(2m)
  forms = ["mia@müller.example", "mia@xn--mller-kva.example"]
  (saved, typed) = (each(forms), each(forms))
  play(() => {
    (scene, _) = (ann_has_applied(), saved_as(saved))
    _ = asks(scene, "mia@müller.example")
    write_for_ann(me_by_form(typed, "a-password"))
  })
}

// ## Against a plain model

// Spellings with the same `inbox` are one address.
table Spelling   | written: Str                | inbox: Str {
  accented       | "mia@müller.example"        | "mia@xn--mller-kva.example"
  encoded        | "mia@xn--mller-kva.example" | "mia@xn--mller-kva.example"
  tagged         | "mia+work@müller.example"   | "mia+work@xn--mller-kva.example"
  sharp_s        | "mia@straße.example"        | "mia@xn--strae-oqa.example"
  encoded_s      | "mia@xn--strae-oqa.example" | "mia@xn--strae-oqa.example"
  double_s       | "mia@strasse.example"       | "mia@strasse.example"
  final_sigma    | "mia@οδος.example"          | "mia@xn--pxavbm.example"
  plain_sigma    | "mia@οδοσ.example"          | "mia@xn--pxavbq.example"
  symbol         | "mia@☃.example"             | "mia@xn--n3h.example"
  encoded_symbol | "mia@xn--n3h.example"       | "mia@xn--n3h.example"
  asa            | "åsa@müller.example"        | "åsa@xn--mller-kva.example"
  encoded_asa    | "åsa@xn--mller-kva.example" | "åsa@xn--mller-kva.example"
}

fn inbox_of(address: Str) -> Text {
  if Spelling.all.first_where(it => it.written == address) is some(it) { it.inbox } else { address }
}

// What NOTES.md says that typing this means, given the accounts that there are.
fn meant_by(typed: Spelling, saved: [Spelling]) -> Spelling? {
  if saved.has(typed) { typed } else { saved.first_where(it => it.inbox == typed.inbox) }
}

// Saves an account with its own password for each spelling whose domain is in a chosen form. Stet
// takes the two sigmas for one name, so only the final one is ever saved.
fn save_all(in_ascii: Bool, accented: Bool) -> List<Spelling> {
  saved = Spelling.all.filter(it => {
    it is not :plain_sigma and if it.written == it.inbox { in_ascii } else { accented }
  })

  for it in saved {
    start(["ADMIN_EMAIL={it.written}", "ADMIN_PASSWORD={it.name}-password"])
  }

  saved
}

fn try_signing_in(address: Str, password: Str) -> Reply {
  anonymous().post_call(Server.account.sign_in(address, password))
}

test "an address signs in to, and resets, just the account that it means" with scenarios {
  set_time_limit(5m)
  (in_ascii, accented) = (each(true, false), each(true, false))
  play(() => {
    saved = save_all(in_ascii, accented)
    for typed in Spelling.all {
      address: Text = " {typed.written.replace("mia", "Mia").replace("ü", "Ü")} "
      opened = saved.filter(it => try_signing_in(address, "{it.name}-password").status() == 200)
      expect opened == saved.filter(it => it == meant_by(typed, saved))
    }

    for typed in Spelling.all {
      (since, meant) = (checkpoint(), meant_by(typed, saved))
      anonymous().send(Server.reset.send_link(typed.written))
      inboxes = recipients(since).map(inbox_of)
      expect inboxes == if meant is none { [] } else { [typed.inbox] }
      if meant is some(it) {
        password: Text = "new-{typed.name}-password"
        anonymous().send(Server.reset.set_password(mailed_code(it.written, since), password))
        expect try_signing_in(it.written, password).status() == 200
      }

      move_clock(11m)
    }
  })
}

test "a request is opened by just the account that its address means" with scenarios {
  set_time_limit(5m)
  (in_ascii, accented) = (each(true, false), each(true, false))
  play(() => {
    (scene, saved) = (ann_has_applied(), save_all(in_ascii, accented))
    for named in [Spelling.encoded, :encoded_s, :double_s, :plain_sigma, :encoded_symbol] {
      id = asks(scene, named.written)
      for it in saved {
        referee = as_user(it.name).with_login(try_signing_in(it.written, "{it.name}-password"))
        is_meant = it == meant_by(named, saved)
        expect referee.send(Server.statements.invitations()).any(listed => listed.id == id)
          == is_meant
        expect referee.post_call(Server.statements.decline(id)).status()
          == if is_meant { 200 } else { 404 }
      }
    }
  })
}

test "neither joining nor an invitation gives an address a second account" with scenarios {
  (saved, typed) = (each(Spelling.accented, :encoded), each(Spelling.accented, :encoded))
  play(() => {
    (admin, _, since) = (signed_in("admin"), saved_as(saved.written), checkpoint())
    _ = post_join("Mia", typed.written, none)
    code = mailed_code(typed.written, since)
    expect anonymous().send(Server.account.join("Mia", typed.written, "a-password", code)) fails e
      and e.code == "taken"
    expect admin.send(Server.people.invite("Mia", typed.written, :member)) fails e
      and e.code == "taken"
  })
}
