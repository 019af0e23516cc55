// The boards that are listed for repair, and those that only one apprentice has reported so far.
import ../../src/repairs { Condition, SuspectPlace }
import ./dismissing { DismissDialog }
import ./layout { Shell }
import ./repairing { RepairButton }
import ./reports { SuspectList }
import ./words { circuit_and_location }

view RepairsScreen() at "/repairs" in Shell {
  live reported = await Server.repairs.reported()
  live flagged = @reported.filter(it => it.is_flagged)
  live unconfirmed = @reported.filter(it => not it.is_flagged)
  live dismisser = dismissing.dismisser()

  <title>"Repairs"</title>
  <hgroup>
    <h1>"Boards to repair"</h1>
    <p>
      "Two different apprentices found the same unplanted fault in each. They aren't given out until they're repaired."
    </p>
  </hgroup>
  if @flagged.is_empty() { <p class="empty">"No board needs repair."</p> }
  <div class="jobs flagged" tabindex="-1">
    for condition in @flagged { <Job condition={condition}/> }
  </div>
  if not @unconfirmed.is_empty() {
    <section class="unconfirmed">
      <hgroup>
        <h2>"Waiting for a second opinion"</h2>
        <p>
          "Each of these reports is from one apprentice, and may be a mistake. The boards stay in use."
        </p>
      </hgroup>
      <div class="jobs">
        for condition in @unconfirmed {
          <Job condition={condition} on.dismiss={@dismisser.ask(condition, value)}/>
        }
      </div>
    </section>
  }
  <DismissDialog dismisser={@dismisser}/>
}

view Job(condition: Condition, on.dismiss: SuspectPlace) {
  <article class="card stack panel">
    <header>
      <div>
        <h2><a href="/boards/{condition.number}">"Board {condition.number}"</a></h2>
        <p class="muted">{circuit_and_location(condition.circuit, condition.location)}</p>
      </div>
      if condition.is_flagged { <RepairButton condition={condition}/> }
    </header>
    <SuspectList condition={condition} on.dismiss={on.dismiss(value)}/>
  </article>
}
