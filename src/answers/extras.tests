// A car that uses more than the model says, by an extra that the panel gives.
import ../panels { Told, with_reading }
import ../plans { Comparison, Impossible, Plan, Stop }
import ../samples { CallOptions, plan, range, road, services, slower, with_field }

test "a range and a plan allow for the extra that the car uses" {
  var panels = with_reading(30_000)
  expect panels.ask(range("r", extra_wh_per_km: 30))
    == `{"type":"range","id":"r","open":false,"reading":1,"meters":131041}`

  _ = panels.ask(plan("p", services(), CallOptions { extra_wh_per_km: 10 }))
  reply = panels.finish()
  expect not reply.contains("extra_wh_per_km")
  expect Told(reply).answer is :plan(Plan {
    minutes: 230,
    used_wh: 55_471,
    stops: [Stop { arrive_percent: 11, leave_percent: 65, minutes: 26, .. }],
    ..,
  })

  expect panels.reply_to(plan("p", services(), CallOptions { extra_wh_per_km: 30 })).answer
    is :impossible(Impossible { stretch: 0, short_wh: 1_641, .. })
}

test "both halves of a comparison have the extra" {
  var panels = with_reading(60_000)
  options = CallOptions { extra_wh_per_km: 10 }
  expect panels.reply_to(slower("eco", [road(200)], 80, options)).comparison()
    is Comparison { usual: :plan(Plan { used_wh: 32_630, .. }), saved_wh: some(6_417), .. }
}

test "an extra is from 0 to 1,000" {
  var panels = with_reading(30_000)
  extra = each("-1", "1001", "1.5", "null")
  line = each(range("r"), plan("p", services()), slower("s", services(), 90))
  expect panels.refusal(with_field(line, "\"extra_wh_per_km\":{extra}")) == "bad_request"
}
