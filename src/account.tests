import test_tabs { css, open_tab }
import server/members
import server/saved_state
import server/scenarios { anonymous }
import ./helpers/accounts { join_by_form, joined, sign_in_by_form }
import ./main { with_server }

test "signing in takes the right password, which its owner can change" with scenarios, test_tabs {
  with_server(() => {
    (_, tab) = (joined("Ann"), open_tab("/"))
    sign_in_by_form(tab, "Ann", "a-wrong-one")
    expect tab.is_visible("Those details don't match an account.")
    sign_in_by_form(tab, "ann ", "a-password")
    tab.click("Your account")
    tab.type("Current password", "a-password")
    tab.type("New password", "another-password")
    tab.click("Change password")
    expect tab.is_visible("Your password has been changed.")

    tab.click("Sign out")
    sign_in_by_form(tab, "Ann", "another-password")
    expect tab.is_visible("Your rooms")
  })
}

test "two people can't play under one name" with scenarios, test_tabs {
  with_server(() => {
    (_, tab) = (joined("Ann Lee"), open_tab("/"))
    join_by_form(tab, each("Ann Lee", "ann lee", " Ann Lee "))
    expect tab.has_text(css("form"), "taken")
  })
}

test "a name that can't be an account's is explained" with scenarios, test_tabs {
  with_server(() => {
    tab = open_tab("/")
    join_by_form(tab, "Ann/Bo")
    expect tab.is_visible("Choose a plainer name, with no slashes.")
  })
}

test "a second space doesn't make another Ann Lee" with scenarios, test_tabs {
  with_server(() => {
    (_, tab) = (joined("Ann Lee"), open_tab("/"))
    join_by_form(tab, "Ann  Lee")
    expect tab.is_visible("Put just one space between words.")
  })
}

// Characters that a browser draws as a gap, or not at all.
const blanks: [Str] = [
  "", " ", "\t", "\n", "\u{a0}", "\u{ad}", "\u{2003}", "\u{200b}", "\u{200c}", "\u{200d}",
  "\u{2060}", "\u{2800}", "\u{3000}", "\u{fe0f}",
]

test "no blank that's added to a name makes a second account that looks the same" with scenarios {
  with_server(() => {
    _ = joined("Ann Lee")
    for blank in blanks {
      for name in ["{blank}Ann Lee", "Ann{blank} Lee", "Ann {blank}Lee", "Ann Lee{blank}"] {
        expect anonymous().post_call(Server.account.join(name, "a-password")).status() == 400
      }
    }
  })
}

test "a name that mixes alphabets is refused, by its field" with scenarios, test_tabs {
  with_server(() => {
    (_, tab) = (joined("Ann"), open_tab("/"))
    join_by_form(tab, each("\u{410}nn", "B\u{3bf}", "Анна Lee"))
    expect tab.texts(css("div:has(> label [name=name]) > .field-error"))
      == ["Use one alphabet in your name."]
  })
}

fn is_refused_as_mixed(name: Str) -> Bool {
  reply = anonymous().post_call(Server.account.join(name, "a-password"))
  is_refused = reply.contains("Use one alphabet in your name.")
  expect reply.status() == if is_refused { 400 } else { 200 }
  is_refused
}

test "no Cyrillic or Greek letter can go with a letter from A to Z" with scenarios {
  set_time_limit(2m)
  latin = "ABCDEFGHIJKLMNOPQRSTUVWXYZabcdefghijklmnopqrstuvwxyz"
  ranges = unicode.property_ranges(each("Cyrillic", "Greek")) else never
  with_server(() => {
    for range in ranges.chunks(2) {
      for code in range[0]..=range[1] {
        letter = Char.of(code) else never
        if unicode.is_letter(letter) {
          expect is_refused_as_mixed("{letter}{Char(latin[code % latin.size])}")
        }
      }
    }
  })
}

// The last three are Latin but not from A to Z, and Greek or Cyrillic but not letters.
table NamePart  | text: Str | is_a_to_z: Bool | is_cyrillic_or_greek: Bool {
  capital       | "Z"       | true            | false
  small         | "a"       | true            | false
  cyrillic      | "ж"       | false           | true
  greek         | "Ω"       | false           | true
  chinese       | "李"      | false           | false
  digit         | " 2"      | false           | false
  underscore    | "_"       | false           | false
  accented      | "ë"       | false           | false
  greek_sign    | "\u{3f6}" | false           | false
  cyrillic_sign | "\u{482}" | false           | false
}

type NameParts = List<NamePart> where 1 <= it.size <= 6

test "a name is refused just when it has both kinds of letter, wherever they are" (parts: NameParts)
    with scenarios {
  with_server(() => {
    expect is_refused_as_mixed(parts.map(part => part.text).join(""))
      == (parts.any(part => part.is_a_to_z) and parts.any(part => part.is_cyrillic_or_greek))
  })
}

test "a name that isn't English can still sign up" with scenarios {
  with_server(() => {
    for name in ["Анна", "Νίκος", "Zoë", "Анна 2", "李 Ann"] {
      expect joined(name).send(Server.account.my_name()) == name
    }
  })
}

// This saves an account without going through `join`, as an earlier release could have. The app
// gives an admin's role no meaning.
fn add_old_account() {
  with saved_state.Store = database.open(state.store_options) {
    members.add_admin_from_env_with("NAME", "PASSWORD", database, (draft, user) => {
      draft.state.names.insert(user.id, "\u{410}nn")
    })
  }
}

fn main_with_old_account() -> u8 {
  add_old_account() catch e { panic("{e}") }
  main.main()
}

test "an account that already mixes alphabets still signs in" with scenarios, test_tabs {
  scenarios.run(main_with_old_account, settings: ["NAME=\u{410}nn", "PASSWORD=a-password"], () => {
    tab = open_tab("/")
    sign_in_by_form(tab, "\u{410}nn", "a-password")
    expect tab.is_visible("Your rooms") and tab.has_text(css(".me"), "\u{410}nn")
  })
}
