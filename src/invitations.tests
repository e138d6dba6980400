// Scenes of what becomes of the waiting invitations when someone's account is changed.
import tasks
import test_tabs { css }
import server/scenarios { Reply, TestClient, anonymous, wait }
import ./account
import ./helpers { accepts, id_of, invite, invited, signed_in }
import ./main { play }
import ./people
import ./reset
import ./roles { Role }

with scenarios, test_tabs

fn names(buyer: TestClient) -> List<Text> { buyer.send(Server.people.list()).map(it => it.name) }

test "removing a buyer withdraws every invitation to be one, and says whose" {
  play(() => {
    (first, second) = (signed_in("buyer"), invited("di", :buyer))
    second_id = id_of(first, "di")
    (ann, bo) = (invite(second, "ann", :buyer), invite(second, "bo", :staff))
    cy = invite(second, "cy", :staff)
    _ = second.send(Server.people.set_role(id_of(second, "cy"), :buyer))
    ed = invite(first, "ed", :buyer)

    tab = first.open_tab("/people")
    tab.click("Manage di@example.com")
    tab.click(each("Disable", "Make staff"))
    for code in [ann, cy, ed] { expect not accepts(code) }

    // The notice stays for as long as it takes to invite them again.
    wait(10m)
    expect tab.has_text(
      css(".toast"),
      "withdrawn: ann@example.com, cy@example.com, and ed@example.com.",
    )
    expect tab.texts(css(".list small"))
      == ["buyer@example.com", "di@example.com", "bo@example.com"]

    _ = first.send(Server.people.set_disabled(second_id, false))
    _ = first.send(Server.people.set_role(second_id, :buyer))
    for code in [ann, cy, ed] { expect not accepts(code) }
    expect names(first) == ["Buyer", "di", "bo"]

    expect accepts(bo)
    expect accepts(invite(first, "ed", :buyer))
    expect signed_in("ed").send(Server.account.is_buyer())
  })
}

test "disabling staff, or changing a buyer who is only invited, withdraws nothing" {
  play(() => {
    (buyer, _) = (signed_in("buyer"), invited("ann"))
    (bo, _) = (invite(buyer, "bo", :buyer), invite(buyer, "cy", :buyer))
    tab = buyer.open_tab("/people")
    tab.click("Manage ann@example.com")
    tab.click("Disable")
    tab.click("Manage cy@example.com")
    tab.click(each("Make staff", "Disable"))

    expect tab.count(css(".toast")) == 0 and names(buyer) == ["Buyer", "ann", "bo", "cy"]
    expect accepts(bo) and signed_in("bo").send(Server.account.is_buyer())
  })
}

data Account { name: Text, role: Role, has_joined: Bool, is_disabled: Bool }

// One account of each kind. The invited come last, since disabling a buyer would withdraw some.
fn cast() -> List<Account> {
  var accounts = List<Account>()
  for has_joined in [true, false] {
    for role in Role.all {
      for is_disabled in [false, true] {
        accounts.push(Account { name: "person{accounts.size}", role, has_joined, is_disabled })
      }
    }
  }

  accounts
}

// Returns the code that it was invited with.
fn add_account(buyer: TestClient, account: Account) -> Text {
  code = invite(buyer, account.name, account.role)
  if account.has_joined { expect accepts(code) }
  _ = buyer.send(Server.people.set_disabled(id_of(buyer, account.name), account.is_disabled))
  code
}

// All that a buyer can ask for about someone else's account.
type Change =
  | make_staff
  | make_buyer
  | disable
  | enable
  | withdraw
  | invite_as_staff
  | invite_as_buyer

fn ask_for(buyer: TestClient, change: Change, name: Str) -> Reply {
  (id, email) = (id_of(buyer, name), "{name}@example.com")
  match change {
    :make_staff => buyer.post_call(Server.people.set_role(id, :staff))
    :make_buyer => buyer.post_call(Server.people.set_role(id, :buyer))
    :disable => buyer.post_call(Server.people.set_disabled(id, true))
    :enable => buyer.post_call(Server.people.set_disabled(id, false))
    :withdraw => buyer.post_call(Server.people.withdraw(id))
    :invite_as_staff => buyer.post_call(Server.people.invite(name, email, :staff))
    :invite_as_buyer => buyer.post_call(Server.people.invite(name, email, :buyer))
  }
}

test "any change to any account withdraws the buyers' invitations just if it removes a buyer" {
  set_time_limit(3m)
  (target, change) = (each(cast()), each(Change.all))
  play(() => {
    buyer = signed_in("buyer")
    codes = Map.of(cast(), account => (copy account.name, add_account(buyer, account)))
    before = buyer.send(Server.people.list())
    reply = ask_for(buyer, change, target.name)
    after = buyer.send(Server.people.list())

    // This goes by what became of the account, whichever call did it.
    now = after.first_where(person => person.name == target.name)
    has_lost_access = now?.role != :buyer or (now?.is_disabled == true and not target.is_disabled)
    is_removal = target.role is :buyer and target.has_joined and has_lost_access

    for person in before {
      if person.name == target.name { continue }
      is_withdrawn = is_removal and person.is_invited and person.role is :buyer
      expect after.has(person) == not is_withdrawn
      expect reply.contains(person.email) == is_withdrawn
      if person.is_invited and not person.is_disabled {
        expect accepts(codes[person.name]) == not is_withdrawn
      }
    }
  })
}

test "the buyer is told whose invitations were withdrawn, on a bad network and on another screen" {
  play(() => {
    (buyer, _) = (signed_in("buyer"), invited("di", :buyer))
    _ = invite(buyer, "ann", :buyer)
    tab = buyer.open_tab("/people")
    tab.set_network(each(:late_request(2s), :lost_reply(1), :repeat(5s)))
    tab.click("Manage di@example.com")
    tab.click(each("Disable", "Make staff"))
    tab.click("Counter")
    wait(45s)
    expect tab.has_text(css(".toast"), "withdrawn: ann@example.com.")
  })
}

test "an invitation that's sent or accepted just as its sender is removed isn't left waiting" {
  set_time_limit(2m)
  play(() => {
    (first, second) = (signed_in("buyer"), invited("di", :buyer))
    code = invite(second, "ann", :buyer)
    change: Change = each(:disable, :make_staff)
    simulate(only: [], () => {
      replies = tasks.map_index(3, i => match i {
        0 => ask_for(first, change, "di")
        1 => anonymous().post_call(Server.reset.set_password(code, "a-password"))
        else => second.post_call(Server.people.invite("bo", "bo@example.com", :buyer))
      })

      (has_accepted, was_sent) = (replies[1].status() == 200, replies[2].status() == 200)
      expect names(first) == if has_accepted { ["Buyer", "di", "ann"] } else { ["Buyer", "di"] }
      expect replies[0].contains("ann@example.com") == not has_accepted
      expect replies[0].contains("bo@example.com") == was_sent
    })
  })
}
