// The helpers that scenes share. One that only a single file needs stays in that file, and `play`,
// which starts the server, is in main.tests.
//
// `Server.FILE.NAME(…)` makes the call that the page would. A client's `send` sends it and returns
// the result, or fails as it would on the page. `post_call` returns the whole reply.
import calls { Edit, Seen }
import test_tabs { BoundingBox, BrowserTab, css, open_blank_tab }
import server/scenarios {
  Checkpoint, TestClient, anonymous, as_user, becomes_true, checkpoint, last_as_reply,
}
import ../share/costs { Costs, PriceBreak, SetupCost }
import ../share/demand { Offer }
import ../share/money { Price }
import ../share/product { Category, Product }
import ./account
import ./answers
import ./people
import ./reset
import ./roles { Role }
import ./samples { Details }

// ## People

// The settings in `play` add a buyer, who is `signed_in("buyer")`.
pub fn signed_in(name: Str) -> TestClient {
  signing_in = Server.account.sign_in("{name}@example.com", "a-password")
  as_user(name).with_login(anonymous().post_call(signing_in))
}

// Returns the code that ends the link in the newest mail to them.
pub fn mailed_code(name: Str, since: Checkpoint) -> Text {
  to_them: Text = "MAIL {name.lower_ascii()}@example.com"
  expect becomes_true(20s, () => not since.outgoing_calls(to_them).is_empty())
  line = copy last_as_reply(since.outgoing_calls(to_them)).body.lines()[0]
  Text(line.cut('#').1 else panic("the mail doesn't begin with a link"))
}

// Returns the code in the invitation's link. Their address is made from `name`.
pub fn invite(buyer: TestClient, name: Str, role: Role, full_name: Str? = none) -> Text {
  since = checkpoint()
  buyer.send(Server.people.invite(full_name else name, "{name}@example.com", role))
  mailed_code(name, since)
}

pub fn accepts(code: Str) -> Bool {
  anonymous().post_call(Server.reset.set_password(code, "a-password")).status() == 200
}

// Returns someone whom the buyer has invited, and who has accepted and signed in.
pub fn invited(name: Str, role: Role = :staff, full_name: Str? = none) -> TestClient {
  expect accepts(invite(signed_in("buyer"), name, role, full_name: full_name))
  signed_in(name)
}

pub fn id_of(buyer: TestClient, name: Str) -> Text {
  everyone = buyer.send(Server.people.list())
  copy (everyone.first_where(it => it.email == "{name}@example.com") else panic("not listed")).id
}

// ## Samples and answers

pub const usual_costs = Costs { setup: 1_000, unit: 4, audience: 1_000 }

pub fn details_for(name: Str, costs: Costs = usual_costs) -> Details {
  Details { product: Product { name }, costs }
}

// Puts a sample on the counter, and returns its id.
pub fn add_sample(
  buyer: TestClient,
  name: Str,
  costs: Costs = usual_costs,
  category: Category = :other,
  description: Str = "",
) -> Text {
  product = Product { name, category, description }
  buyer.send(Server.samples.add(Details { product, costs }))
}

pub fn change_costs(buyer: TestClient, id: Str, costs: Costs) {
  saved = buyer.send(Server.samples.details(id))
  _ = buyer.send(Server.samples.update(id, Edit.of(saved, Details { ..saved, costs })))
}

pub fn delete_sample(buyer: TestClient, id: Str) {
  buyer.send(Server.samples.delete(Seen.of(buyer.send(Server.samples.one(id)))))
}

pub fn report_all(staff: TestClient, sample_id: Str, prices: [Price], uninterested: Int = 0) {
  for price in prices {
    _ = staff.send(Server.answers.report(sample_id, :up_to(price)))
  }

  for _ in 0..uninterested {
    _ = staff.send(Server.answers.report(sample_id, :no_interest))
  }
}

pub fn asked_about(staff: TestClient, sample_id: Str) -> Int {
  staff.send(Server.samples.one(sample_id)).demand.asked
}

pub fn offers(buyer: TestClient, sample_id: Str) -> List<Offer> {
  buyer.send(Server.answers.list(sample_id)).map(answer => answer.offer)
}

// ## Samples whose figures are easy to work out by hand

// Each visitor stands for 25 of the audience. At $10 that's 100 × $8 − $500 = $300, and at $30 it's
// 25 × $28 − $500 = $200.
pub fn add_mug(buyer: TestClient, setup: SetupCost = 500) -> Text {
  mug = add_sample(buyer, "Mug", Costs { setup, unit: 2, audience: 125 })
  report_all(buyer, mug, [10, 30, 10, 10], uninterested: 1)
  mug
}

pub const vase_costs = Costs { setup: 500, unit: 10, audience: 1_000 }

pub const plain_tote = Costs { setup: 100, unit: 6, audience: 400, minimum: 50 }

pub const quoted_tote = Costs {
  ..plain_tote,
  breaks: [PriceBreak { quantity: 250, unit: 4 }, PriceBreak { quantity: 500, unit: 2.20 }],
}

// Each visitor stands for 100 of the audience, so 300 sell at $9 and 100 at $16.
pub fn add_tote(buyer: TestClient, costs: Costs) -> Text {
  tote = add_sample(buyer, "Tote", costs)
  report_all(buyer, tote, [9, 9, 16], uninterested: 1)
  tote
}

pub fn add_largest_loss(buyer: TestClient) -> Text {
  costs = Costs { setup: 10_000_000, unit: 100_000, audience: 1, minimum: 100_000_000 }
  crown = add_sample(buyer, "Crown", costs)
  report_all(buyer, crown, [100_000])
  crown
}

// ## Using the page

// Returns the buyer, a mug's id, and Ann's tab with that mug open.
pub fn at_the_till() -> (TestClient, Text, BrowserTab) {
  buyer = signed_in("buyer")
  mug = add_sample(buyer, "Mug")
  tab = invited("ann").open_tab("/samples/{mug}")
  (buyer, mug, tab)
}

// Opens a tab on a device of its own. The look makes its text and controls larger on a touch
// screen.
pub fn open_on_device(
  user: TestClient,
  address: Str,
  language: Str = "en-US",
  has_touch: Bool = false,
) -> BrowserTab {
  user.open_tab("/", browser: "device").close()
  tab = open_blank_tab("device")
  tab.set_language(language)
  if has_touch { tab.add_touch_screen() }
  tab.visit(address)
  tab
}

pub fn sign_in_by_form(tab: BrowserTab, name: Str, password: Str) {
  tab.type("Email", "{name}@example.com")
  tab.type("Password", password)
  tab.click("Sign in")
}

// Changes their password on another device. The page finds out when it's next shown.
pub fn end_session(tab: BrowserTab, name: Str) {
  tab.hide()
  signed_in(name).send(Server.account.change_password("a-password", "a-password"))
  tab.show()
  expect becomes_true(1s, () => tab.is_visible("Your session has ended."))
}

// Reports an answer by its button if it has one, and otherwise types it.
pub fn enter(tab: BrowserTab, offer: Offer) {
  match offer {
    :no_interest => tab.click("No interest")
    :up_to(price) if price == 10 => tab.click("$10")
    :up_to(price) => {
      tab.type("Another amount", "{price}")
      tab.click("Record")
    }
  }
}

pub fn profit_tab(user: TestClient, id: Str) -> BrowserTab {
  user.open_tab("/samples/{id}?tab=profit")
}

// ## Reading the page

pub fn shows(tab: BrowserTab, text: Str) -> Bool { tab.has_text(css("body"), text) }

pub fn headline(tab: BrowserTab) -> List<Text> { tab.texts(css(".stats:not(.order) dd")) }

pub fn downloaded_lines(tab: BrowserTab) -> List<Text> {
  tab.click("Download")
  text = tab.downloads()[0].text().replace("\u{feff}", "").replace(`"`, "")
  text.lines().map(line => Text(line))
}

// Returns how far across and down a chart its dot is, out of 100.
pub fn dot_position(tab: BrowserTab, chart: Str) -> Text {
  (plot, dot) = (tab.bounding_box(css("{chart} .plot")), tab.bounding_box(css("{chart} .dot")))
  across = 100.0 * (dot.x + dot.width / 2.0 - plot.x) / plot.width
  down = 100.0 * (dot.y + dot.height / 2.0 - plot.y) / plot.height
  "{across.to_fixed(0)},{down.to_fixed(0)}"
}

pub fn are_apart_within(boxes: [BoundingBox], outer: BoundingBox) -> Bool {
  boxes.all(box => {
    box.width > 0.0
      and outer.x <= box.x
      and box.x + box.width <= outer.x + outer.width
      and outer.y <= box.y
      and box.y + box.height <= outer.y + outer.height
      and boxes.count(other => other.overlaps(box)) == 1
  })
}

// ## A shop with realistic data, which also serves for screenshots

// Fills the shop, and returns the id of the sample that has the most answers.
pub fn busy_shop() -> Text {
  (buyer, amara, theo) = (signed_in("buyer"), invited("amara"), invited("theo"))
  description = "Made for the spring exhibition, from a work in our own collection."

  cat = add_sample(
    buyer,
    "Bronze temple cat, half size",
    Costs { setup: 9_500, unit: 38, audience: 900 },
    category: :replicas,
    description: description,
  )

  report_all(theo, cat, [30, 40, 40, 45, 50, 50, 60, 75], uninterested: 19)
  buyer.send(Server.samples.set_on_counter(cat, false))

  puzzle = add_sample(
    buyer,
    "Mappa Mundi jigsaw, 1,000 pieces",
    Costs { setup: 2_200, unit: 7.80, audience: 2_500 },
    category: :toys,
    description: description,
  )

  report_all(amara, puzzle, [15, 20, 20, 25, 60], uninterested: 4)

  mug = add_sample(
    buyer,
    "Great Wave enamel mug",
    Costs { setup: 650, unit: 4.10, audience: 3_000 },
    category: :homeware,
    description: description,
  )

  report_all(
    theo,
    mug,
    [6, 8, 8, 10, 10, 10, 10, 12, 12, 12, 12, 14, 15, 15, 15, 18],
    uninterested: 7,
  )

  _ = add_sample(
    buyer,
    "Botanical notebook",
    Costs { setup: 300, unit: 2, audience: 4_000 },
    category: :stationery,
    description: description,
  )

  scarf = add_sample(
    buyer,
    "Water Lilies silk scarf",
    Costs { setup: 8_400, unit: 14.50, audience: 1_500 },
    category: :clothing,
    description: description,
  )

  report_all(amara, scarf, [20, 25, 25, 30, 30, 30, 35, 35, 40, 40, 40, 40, 45], uninterested: 6)
  report_all(
    theo,
    scarf,
    [25, 30, 35, 38, 40, 40, 45, 45, 50, 50, 60, 60, 65, 65, 80],
    uninterested: 5,
  )
  scarf
}
