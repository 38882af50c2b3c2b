import calls { Seen }
import server/access_test { Customer }
import server/scenarios { Reply, TestClient, anonymous, as_user, checkpoint, wait }
import server/two_worlds
import ./account { joined, mailed_code, signed_in }
import ./catalog { Details }
import ./helpers {
  cataloged, dialect_dictionary, invite, matched_pair, owner_of, pairing, priced, shelve,
}
import ./invitations
import ./main { play }
import ./moves
import ./people { invited }
import ./referrals
import ./messages
import ./reset

// This fails if a user can see or change what's another's, or use what's only for staff. It finds
// each export by itself. What the board is meant to share is listed here.
test "each route keeps users apart" with scenarios {
  set_time_limit(5m)
  access_test.run(play, set_up_users, [
    :shared("/_calls/account/join"),
    :shared("/_calls/reset/*"),
    :shared("/_calls/catalog/list"),
    :shared("/_calls/catalog/one"),
    :shared("/_calls/board/other_owners"),
    :shared("/_calls/board/partial_matches"),
    :shared_input("POST /_calls/shelves/*", "work_id"),
  ])
}

// The test above lets a `:shared` route send anything. This one plays a scene twice, changing only
// a secret, and fails if any route then sends an outsider something different.
test "a scholar who isn't their partner can't tell what a member's email address is"
    with scenarios {
  set_time_limit(5m)
  two_worlds.run(play, worlds => {
    (admin, (bo, _)) = (signed_in("admin"), invited("bo"))
    _ = worlds.secretly_either(
      owner: admin,
      outsiders: [bo, anonymous()],
      () => admin.post_call(Server.people.invite("Ann", "ann@example.com", :scholar)),
      () => admin.post_call(Server.people.invite("Ann", "amy@example.com", :scholar)),
    )
  })
}

// Has the admin invite someone at this address, who is called "bo" whatever it is, and signs in.
fn bo_signs_in(mailbox: Str) -> Reply {
  since = checkpoint()
  signed_in("admin").send(Server.people.invite("bo", "{mailbox}@example.com", :scholar))
  anonymous().send(Server.reset.set_password(mailed_code(mailbox, since), "a-password"))
  anonymous().post_call(Server.account.sign_in("{mailbox}@example.com", "a-password"))
}

// Signing in is left out, since the outsiders would repeat Bo's own call, with his password.
test "inviting someone doesn't tell their address, and nor does their settling with another"
    with scenarios {
  set_time_limit(5m)
  two_worlds.run(
    play,
    worlds => {
      work = cataloged()
      (ann, cy) = (owner_of("ann", work, [1, 2, 3]), owner_of("cy", work, [1, 2, 3]))
      bo = as_user("bo").with_login(
        worlds.secretly_either(
          owner: signed_in("admin"),
          outsiders: [ann, anonymous()],
          () => bo_signs_in("bob"),
          () => bo_signs_in("rob"),
        )
      )

      shelve(bo, work, [4, 5, 6])
      bo.send(Server.invitations.decline(invite(ann, work, "bo")))
      _ = invite(ann, work, "bo")
      bo.send(Server.invitations.accept(invite(cy, work, "bo")))
    },
    except: ["POST /_calls/account/sign_in"],
  )
}

test "nobody else can tell what price was named, even an admin" with scenarios {
  set_time_limit(5m)
  two_worlds.run(play, worlds => {
    pair = matched_pair()
    (id, cy) = (pair.agree(), owner_of("cy", pair.work, [5, 6]))
    _ = worlds.secretly_either(
      owner: pair.ann,
      outsiders: [cy, signed_in("admin"), anonymous()],
      () => pair.ann.post_call(Server.moves.name_price(id, 10)),
      () => pair.ann.post_call(Server.moves.name_price(id, 99)),
    )
    try_to_invite(cy, pair.work, "ann")
  })
}

// two_worlds can't make up the arguments of an invitation, so each scene's outsiders send one.
fn try_to_invite(outsider: TestClient, work_id: Str, partner: Str) {
  seen = Seen.of(pairing(outsider, work_id, partner))
  _ = outsider.post_call(Server.invitations.send(seen, :namer, :eur))
}

// Returns a scholar and an admin who aren't in the settlement. One matches Ann, and the other Bo.
fn rivals(work_id: Str) -> (TestClient, TestClient) {
  admin = signed_in("admin")
  shelve(admin, work_id, [1, 2, 3])
  (owner_of("cy", work_id, [5, 6]), admin)
}

test "nobody else can tell that an invitation was sent, even an admin" with scenarios {
  set_time_limit(5m)
  two_worlds.run(play, worlds => {
    pair = matched_pair()
    ((cy, admin), seen) = (rivals(pair.work), Seen.of(pairing(pair.ann, pair.work, "bo")))
    _ = worlds.secretly(
      owner: pair.ann,
      outsiders: [cy, admin, anonymous()],
      () => pair.ann.post_call(Server.invitations.send(seen, :namer, :eur)),
    )
    try_to_invite(cy, pair.work, "ann")
    try_to_invite(admin, pair.work, "bo")
  })
}

test "a finisher can't tell that a partial invitation was sent" with scenarios {
  set_time_limit(5m)
  two_worlds.run(play, worlds => {
    work = cataloged()
    (ann, _, cy) =
      (owner_of("ann", work, [1, 2]), owner_of("bo", work, [3, 4]), owner_of("cy", work, [5, 6]))
    seen = Seen.of(pairing(ann, work, "bo"))
    _ = worlds.secretly(
      owner: ann,
      outsiders: [cy, anonymous()],
      () => ann.post_call(Server.invitations.send(seen, :namer, :eur)),
    )
    try_to_invite(cy, work, "ann")
  })
}

// Once the sale is complete, anyone can tell from the two shelves.
test "nobody else can tell who is buying during the handover, even an admin" with scenarios {
  set_time_limit(5m)
  two_worlds.run(play, worlds => {
    pair = matched_pair()
    (id, (cy, admin)) = (priced(pair), rivals(pair.work))
    _ = worlds.secretly_either(
      owner: pair.bo,
      outsiders: [cy, admin, anonymous()],
      () => pair.bo.post_call(Server.moves.choose(id, :buy)),
      () => pair.bo.post_call(Server.moves.choose(id, :sell)),
    )
    try_to_invite(cy, pair.work, "ann")
    try_to_invite(admin, pair.work, "bo")
  })
}

test "nobody else can tell that a confirmation was taken back, even an admin" with scenarios {
  set_time_limit(5m)
  two_worlds.run(play, worlds => {
    pair = matched_pair()
    (id, (cy, admin)) = (priced(pair), rivals(pair.work))
    pair.bo.send(Server.moves.choose(id, :buy))
    pair.bo.send(Server.moves.confirm_volumes(id))
    _ = worlds.secretly(
      owner: pair.bo,
      outsiders: [cy, admin, anonymous()],
      () => pair.bo.post_call(Server.moves.take_back(id)),
    )
    try_to_invite(cy, pair.work, "ann")
    try_to_invite(admin, pair.work, "bo")
  })
}

test "another scholar can't tell that help was asked for, or why" with scenarios {
  set_time_limit(5m)
  two_worlds.run(play, worlds => {
    pair = matched_pair()
    (id, cy) = (priced(pair), owner_of("cy", pair.work, [5, 6]))
    _ = worlds.secretly(
      owner: pair.ann,
      outsiders: [cy, anonymous()],
      () => pair.ann.post_call(Server.referrals.ask(id, "He has stopped answering.")),
    )
    try_to_invite(cy, pair.work, "ann")
  })
}

test "a librarian who was asked for help can't tell that a message was sent" with scenarios {
  set_time_limit(5m)
  two_worlds.run(play, worlds => {
    pair = matched_pair()
    id = priced(pair)
    pair.ann.send(Server.referrals.ask(id, "No answer"))
    _ = worlds.secretly(
      owner: pair.ann,
      outsiders: [signed_in("admin"), joined("cy")],
      () => pair.ann.post_call(Server.messages.send(id, "My account is 12345678.")),
    )
  })
}

// List what a lower role may use after `except`, so that a route that's added later is refused too.
const only_for_admins = """
  /_calls/people/* except /_calls/people/list /_calls/people/invite /_calls/people/withdraw
  /_calls/people/set_disabled
  """

// This is called for each of two users, on one server. If the test can't make an export work, it
// prints a line to add here, and a release waits for that.
fn set_up_users(name: Str) -> Customer {
  (user, partner) = (joined(name), joined("partner-{name}"))
  (signed_out, admin) = (joined("old-{name}"), signed_in("admin"))
  expect signed_out.post("/_calls/sign_out", "").status() == 204
  ((clerk, _), (leaver, leaver_id)) =
    (invited("clerk-{name}", :librarian), invited("left-{name}", :librarian))

  admin.send(Server.people.invite("Invited {name}", "invited-{name}@example.com", :scholar))
  settle_every_way(name, user, partner)
  Customer {
    people: [user, partner],
    staff: [copy admin, copy clerk],  // They may see every user's data.
    staff_only: [
      "/_calls/people/*",
      "/_calls/referrals/* except /_calls/referrals/ask",
      "/_calls/catalog/* except /_calls/catalog/list /_calls/catalog/one",
    ],
    refused: [(signed_out, "/_calls/account/my_name"), (clerk, only_for_admins)],
    leavers: [(leaver, admin.new_call(Server.people.set_disabled(leaver_id, true)))],
  }
}

// Leaves two people with a settlement at each stage, so that every move has one that it works on.
fn settle_every_way(name: Str, user: TestClient, partner: TestClient) {
  for steps in 0..=4 {
    // The catalog is everyone's, so its entries don't have the name that marks a text as one
    // user's.
    work = cataloged(Details {
      ..dialect_dictionary(),
      edition: "Printing {name.size}.{steps}",
      contents: "",
    })

    shelve(user, work, [1, 2, 3])
    shelve(partner, work, [4, 5, 6])
    id = invite(user, work, "partner-{name}")
    user.send(Server.messages.send(id, "{name}'s address"))
    if steps >= 1 { partner.send(Server.invitations.accept(id)) }
    if steps >= 2 { user.send(Server.moves.name_price(id, 10)) }
    if steps >= 3 {
      partner.send(Server.moves.choose(id, :buy))
      user.send(Server.referrals.ask(id, "{name}'s complaint"))
    }

    // The wait below would make it too late for the test to do this.
    if steps >= 4 {
      partner.send(Server.moves.confirm_volumes(id))
      partner.send(Server.moves.take_back(id))
    }
  }

  // This makes the price overdue.
  wait(336h)
}
