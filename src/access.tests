import calls { Seen }
import server/access_test { Customer }
import server/request_search
import server/scenarios { TestClient, anonymous }
import server/two_worlds
import ./account { joined, signed_in }
import ./main { play }
import ./order { Batch }
import ./ordering { Item }
import ./orders { PlanOutline }
import ./packing
import ./people { invited }
import ./planning
import ./shortage
import ./station {
  add_lot, add_variety, draw, order_of, place, plots, record_test, researcher, reweigh, set_count,
  set_items, swap, technician, thin_plots, tick,
}

// This fails if a user can see or change what's another's, or use what's only for staff. It finds
// each export by itself, so only what the whole station shares is listed here.
test "each route keeps users apart" with scenarios {
  set_time_limit(5m)
  access_test.run(play, set_up_users, [
    :shared("/_calls/account/join"),
    :shared("/_calls/reset/*"),
    :shared("/_calls/varieties/list"),
    :shared("/_calls/lots/list"),
    :shared("/_calls/lots/one"),
    :shared("/_calls/ordering/catalog"),
    :shared_input("POST /_calls/ordering/place", "variety_id"),
    :shared_input("POST /_calls/ordering/change", "variety_id"),
  ])
}

// The test above lets a `:shared` route send anything. This one plays a scene twice, changing only
// a secret, and fails if any route then sends an outsider something different.
test "only staff can tell what a member's email address is" with scenarios {
  set_time_limit(5m)
  two_worlds.run(play, worlds => {
    (admin, (bo, _)) = (signed_in("admin"), invited("bo"))
    apex = add_variety(admin, "Apex")
    a1 = add_lot(admin, apex, "A1", 5_000)
    _ = place(bo, apex, 1)
    _ = worlds.secretly_either(
      owner: admin,
      outsiders: [copy bo, anonymous()],
      () => admin.post_call(Server.people.invite("Ann", "ann@example.com", :researcher)),
      () => admin.post_call(Server.people.invite("Ann", "amy@example.com", :researcher)),
    )
    meddle(bo, apex, a1)
  })
}

test "a researcher can't tell what another's order is for, or how its plots are laid out"
    with scenarios {
  set_time_limit(5m)
  two_worlds.run(play, worlds => {
    (tom, ann, bo) = (technician(), researcher(), researcher("bo"))
    apex = add_variety(tom, "Apex")
    a1 = add_lot(tom, apex, "A1", 5_000)

    // Both orders take 600 g, since everyone may see how much of a lot is spoken for.
    shade = order_of([Item { variety_id: apex, plots: [plots(4)] }], "Shade trial")
    wear = order_of([Item { variety_id: apex, plots: [plots(1), plots(3)] }], "Wear trial")
    _ = worlds.secretly_either(
      owner: ann,
      outsiders: [copy bo, anonymous()],
      () => ann.post_call(Server.ordering.place(shade)),
      () => ann.post_call(Server.ordering.place(wear)),
    )
    _ = place(bo, apex, 1, "Drought trial")
    meddle(bo, apex, a1)
  })
}

test "a researcher can't tell how another's field is planned" with scenarios {
  set_time_limit(5m)
  two_worlds.run(play, worlds => {
    (tom, ann, bo) = (technician(), researcher(), researcher("bo"))
    apex = add_variety(tom, "Apex")
    a1 = add_lot(tom, apex, "A1", 5_000)
    draw(ann, place(ann, apex, 4), 2)
    _ = worlds.secretly_either(
      owner: ann,
      outsiders: [copy bo, anonymous()],
      () => ann.post_call(Server.planning.draw(1, Seen.of(some(1)), 4)),
      () => ann.post_call(Server.planning.remove(1, Seen.of(1))),
    )
    draw(bo, place(bo, apex, 1, "Drought trial"), 1)
    meddle(bo, apex, a1)
  })
}

// Tries, on order 1, the calls that two_worlds can't make up by itself.
fn meddle(outsider: TestClient, variety_id: Str, lot_id: Str) {
  outline = PlanOutline { draw: 1, revision: 0, block_sizes: [1] }
  for client in [copy outsider, anonymous()] {
    _ = client.post_call(Server.planning.draw(1, Seen.of(none), 1))
    _ = client.post_call(Server.planning.swap(1, Seen.of(outline), 1001, 1001))
    _ = client.post_call(Server.planning.remove(1, Seen.of(1)))
    _ = client.get("/orders/1/field-book.csv")
    _ = client.post_call(Server.shortage.move(1, variety_id, lot_id))
    _ = client.post_call(Server.packing.tick(1, variety_id, Seen.of(Batch { lot_id, packets: [] })))
    _ = client.post_call(Server.packing.pack(Seen.of(packing.Weights { number: 1, batches: [] })))
  }
}

// This sends generated requests, moves the clock and restarts the server. It fails on a 500, which
// is what a mutation gets if it lacks a refusal and runs into one of `State.rules`.
test "no request breaks a rule" (seed: request_search.Seed) with scenarios {
  set_time_limit(10m)
  request_search.run(play, seed, set_up_users, requests: 300)
}

// List what a lower role may use after `except`, so that a route that's added later is refused too.
const only_for_admins = """
  /_calls/people/* except /_calls/people/list /_calls/people/invite /_calls/people/withdraw
  /_calls/people/set_disabled
  """

// This is called for each of two users, on one server. If the test can't make an export work, it
// prints a line to add here, and a release waits for that.
fn set_up_users(name: Str) -> Customer {
  (user, signed_out, admin) = (joined(name), joined("old-{name}"), signed_in("admin"))
  expect signed_out.post("/_calls/sign_out", "").status() == 204
  ((clerk, _), (leaver, leaver_id)) =
    (invited("clerk-{name}", :technician), invited("left-{name}", :technician))
  admin.send(Server.people.set_role(invited("promoted-{name}").1, :technician))

  // The seed is everyone's, so it doesn't carry the name by which the test knows a leak.
  initial = name.first_bytes(1)
  variety_id = add_variety(admin, "Variety {initial}")
  old_lot = add_lot(admin, variety_id, "Old {initial}", 600, harvest_year: 2020)
  new_lot = add_lot(admin, variety_id, "New {initial}", 5_000)

  // The search makes up its cancellation from the first order, so that one mustn't have a tick.
  (unticked, ticked) = (
    place(user, variety_id, 1, "Trial 1 of {name}"),
    place(user, variety_id, 2, "Trial 2 of {name}"),
  )
  draw(user, unticked, 1)

  // A change is refused unless it began from the order as it is. The search alters `name` in what
  // it replays, so this trial doesn't have that, and its order ends as it began.
  changed = place(user, variety_id, 4, "Trial 3")
  for count in [3, 4] { set_count(user, changed, count) }

  // With two rates it has plots to swap, and the test below leaves it short, so it can be moved.
  set_items(user, unticked, [Item { variety_id, plots: [plots(1), thin_plots(1)] }])
  expect swap(user, unticked, 1001, 1002)
  record_test(admin, old_lot, 20)
  user.send(Server.shortage.move(ticked, variety_id, new_lot))
  draw(user, ticked, 2)
  tick(admin, ticked, variety_id)
  reweigh(admin, new_lot, 1_500, seen: 5_000)
  Customer {
    people: [user],
    staff: [copy admin, copy clerk],  // They may see every user's data.
    staff_only: [
      "/_calls/lots/waiting_at", "/_calls/packing/*", "/_calls/people/*", "/_calls/stock/*",
      "/_calls/varieties/add", "/_calls/varieties/update",
    ],
    refused: [(signed_out, "/_calls/account/me"), (clerk, only_for_admins)],
    leavers: [(leaver, admin.new_call(Server.people.set_disabled(leaver_id, true)))],
  }
}
