// What the forms say would come of a change, before it's made.
import ./clock
import ./desk
import ./rules/plan { Plan }
import ./rules/renewal { Renewal, outlook_of, way_out }
import ./rules/safety { is_at_risk, standing_of }
import ./words

// `plan` is the open one as the change would leave it.
pub view Forecast(plan: Plan) {
  live after = standing_of(plan, clock.today)

  <output
    class="forecast"
    class.impossible={@after.outcome is :impossible(_)}
    class.at-risk={is_at_risk(@after.safety)}
  >
    {words.forecast(@after)}
  </output>
}

// Takes a forecast's place, for a change that can't be made.
pub view Refusal(reason: Str) { <output class="forecast impossible">{reason}</output> }

// A renewal's forecast also says whether it helps, and what its window would be.
pub view RenewalForecast(renewal: Renewal) {
  live outlook = outlook_of(desk.plan, renewal, clock.today)
  live way = way_out(desk.plan, renewal, clock.today, @outlook)

  <output
    class="outlook"
    class.fits={@outlook.prospect is :fits(_)}
    class.at-risk={is_at_risk(@outlook.safety)}
  >
    {words.outlook(desk.standing, @outlook, clock.today)}
    if @way is some(found) { " {words.way_out(desk.plan, found)}" }
  </output>
}
