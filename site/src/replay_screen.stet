// One request for clearance, on the plant as it stood then.
import locale
import ../../src/history { RequestRow }
import ../../src/people
import ./advice_line { AdviceLine }
import ./badges { AnswerBadge, Reasons }
import ./board { Board }
import ./diagram { Focus }
import ./live_routes { LiveRoutes }
import ./namesakes
import ./shell { Shell }
import ../../src/account

view ReplayScreen(
  plant_id: Text,
  trainee_id: Text,
  number: Int,
) at "/requests/{plant_id}/{trainee_id}/{number}" in Shell {
  live me = await Server.account.me()
  live replay = await Server.history.replay(plant_id, trainee_id, number)
  live request = @replay.request
  live focus = Focus { trainee_id, conveyor_id: @replay.conveyor_id, is_traced: true }

  <header>
    <hgroup>
      if @me.role is :trainee {
        <Heading trainee={@request.trainee} conveyor={@request.conveyor}/>
      } else {
        <InstructorsHeading request={@request}/>
      }
      <p>
        <AnswerBadge is_granted={@request.is_granted}/>
        " "
        <Reasons reasons={@request.reasons}/>
        " This is the plant as it stood on {locale.date_time(@request.at)}."
      </p>
      if @request.is_granted {
        <AdviceLine
          floor={@replay.floor}
          conveyor_id={@replay.conveyor_id}
          trainee_id={trainee_id}
        />
      }
    </hgroup>
    if @me.role is :trainee {
      <a class="button" href="/jobs/{plant_id}">"Back to your job"</a>
    } else {
      <a class="button" href="/plants/{plant_id}?tab=requests">"Back to the requests"</a>
    }
  </header>
  <div class="workspace">
    <Board floor={@replay.floor} focus={@focus}/>
    <aside><LiveRoutes floor={@replay.floor} focus={@focus}/></aside>
  </div>
}

view Heading(trainee: Text, conveyor: Text) {
  <title>"{trainee}'s request"</title>
  <h1>"{trainee}'s request for {conveyor}"</h1>
}

// A trainee would be refused this query.
view InstructorsHeading(request: RequestRow) {
  live addresses = Server.people.namesakes()
  live trainee = namesakes.told_apart(@addresses else Map(), request.trainee_id, request.trainee)

  <Heading trainee={@trainee} conveyor={request.conveyor}/>
}
