// Nobody joins without the buyer's invitation. people.tests has someone join with one.
import test_tabs { open_tab }
import server/scenarios { anonymous }
import ./account
import ./main { play }

with scenarios, test_tabs

test "a stranger is told to ask for an invitation, and is offered no way to join" {
  play(() => {
    tab = open_tab("/")
    expect tab.is_visible("New here? Ask the shop's buyer to invite you.")
    expect not tab.is_visible("Create an account")
  })
}

test "a stranger's call to join is refused, and gives them no account" {
  play(() => {
    codes: List<Text?> = [none, "", "123456"]
    for code in codes {
      joining = Server.account.join("Bo", "bo@example.com", "a-password", code)
      expect anonymous().send(joining) fails e
        and e.kind is :forbidden
        and e.message == "You need an invitation to join."
    }

    expect anonymous().send(Server.account.sign_in("bo@example.com", "a-password")) fails _
  })
}
