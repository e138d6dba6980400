// One sample, with a menu for the buyer to edit it, put it away or delete it.
import calls
import icons { Icon }
import router
import widgets/dialog
import widgets/menus
import widgets/tabs
import ../../src/account
import ../../src/samples { Sample }
import ./answers_panel { AnswersPanel }
import ./demand_panel { DemandPanel }
import ./layout { Shell }
import ./profit_panel { ProfitPanel }
import ./sample_picture { SamplePicture }

// Profit has a tab of its own, so that the buyer can take answers with a visitor looking on.
type Tab = demand | answers | profit

view SampleScreen(id: Text, edit tab: Tab = :demand) at "/samples/{id}" in Shell {
  live sample = await Server.samples.one(id)
  live is_buyer = await Server.account.is_buyer()
  live offered = Tab.all.filter(it => @is_buyer or it is not :profit)
  live shown: Tab = if @offered.has(@tab) { @tab } else { :demand }

  <title>{@sample.product.name}</title>
  <SampleHeader sample={@sample} is_buyer={@is_buyer}/>
  <tabs.Tabs
    id="sample"
    aria-label="Views of this sample"
    items={@offered}
    selected={@shown}
    on.select={@tab = value}
  >
    view label(item) {
      match item {
        :demand => "Demand"
        :answers => "Answers"
        :profit => { <Icon name={icons.lock}/> "Profit" }
      }
    }
  </tabs.Tabs>
  <tabs.Panel id="sample">
    match @shown {
      :demand => <DemandPanel sample={@sample}/>
      :answers => <AnswersPanel sample={@sample}/>
      :profit => <ProfitPanel sample_id={id}/>
    }
  </tabs.Panel>
}

view SampleHeader(sample: Sample, is_buyer: Bool) {
  live product = sample.product

  <header class="sample-header">
    <SamplePicture sample={sample}/>
    <hgroup>
      <h1>{@product.name}</h1>
      <p>
        if @product.description.is_blank() {
          {@product.category.label}
        } else {
          {@product.description}
        }
      </p>
    </hgroup>
    if not sample.is_on_counter { <span class="badge warning">"Off the counter"</span> }
    if is_buyer { <SampleMenu sample={sample}/> }
  </header>
}

view SampleMenu(sample: Sample) {
  live decision = calls.deciding_on(sample)

  action delete() {
    skip if running

    detail =
      "Its costs and {sample.demand.asked.with_noun("answer", "answers")} will be gone for good."
    if await dialog.confirm(
      "Delete {sample.product.name}?",
      detail: detail,
      accept: "Delete",
      is_destructive: true,
    ) {
      await Server.samples.delete(@decision.seen)
      router.replace("/")
    }
  }

  <menus.Menu aria-label="Manage">
    view label() {
      <Icon name={icons.settings_2}/><span class="wide-only">"Manage"</span>
    }
    <menus.MenuLink href="/samples/{sample.id}/edit">"Edit details and costs"</menus.MenuLink>
    <menus.MenuItem on.click={Server.samples.set_on_counter(sample.id, not sample.is_on_counter)}>
      if sample.is_on_counter { "Take off the counter" } else { "Put back on the counter" }
    </menus.MenuItem>
    <menus.MenuItem class="danger" on.click={delete()}>"Delete…"</menus.MenuItem>
  </menus.Menu>
}
