import ./millbrook { closing, depot_with }
import ./planner { plan_day }

test "a delay is long from a second over 15 minutes, and only on a diverted trip that runs in full" {
  market = "High Street,H2,H3,07:00,10:00,\n"
  (closed, is_diverted_in_full) = each(
    (market, true),
    ("", false),
    (market + "Hospital Road,,,,,", false),
    ("High Street,,,,,\nHospital Road,,,,,", false),
  )
  depot = depot_with(["single 7-out 08:00"])
  plan = plan_day(depot, closing(closed), 500)[0].trips[0]
  expect not TripPlan { ..plan, late: 900 }.has_long_delay(depot)
  expect TripPlan { ..plan, late: 901 }.has_long_delay(depot) == is_diverted_in_full
}
