import calls { Seen }
import time
import server/access_test { Customer }
import server/scenarios { anonymous }
import server/two_worlds
import ../share/details { Details }
import ../share/people { grandma_id }
import ./drift
import ./family { Entry }
import ./helpers/accounts { joined }
import ./helpers/actions {
  add_elder, cancelling, choose_teacher, closing, describe, freeing, giving_role, invited,
  offer_to_cook, plan_for, put_back_version, report, report_of, reporting, start_dumplings,
  take_name, withdraw_version,
}
import ./ingredients
import ./main { play }
import ./party
import ./recipes { NewRecipe }
import ./requests
import ./versions
import ./invitations

// This fails if one family can see or change what's another's. It finds each export by itself.
test "each route keeps families apart" with scenarios {
  set_time_limit(5m)
  access_test.run(play, set_up_family, [
    :shared("/_calls/account/join"),
    :shared("/_calls/example/family"),
    :shared("/_calls/reset/*"),

    // An invitation works for whoever has its code.
    :shared_input("POST /_calls/invitations/open", "code"),
    :shared_input("POST /_calls/invitations/accept", "code"),
    :shared_input("POST /_calls/invitations/accept_as", "code"),

    // Someone who is removed from one recipe can still be invited to the organizer's others.
    // membership.tests shows that they can't get back into that one.
    :outlives_removal("POST /_calls/invitations/open"),
    :outlives_removal("POST /_calls/invitations/accept"),
    :outlives_removal("POST /_calls/invitations/accept_as"),
  ])
}

// The next four play a scene twice, changing only a secret, and fail if any route then sends an
// outsider something different.
test "nobody outside the family can tell what's in a version" with scenarios {
  set_time_limit(5m)
  two_worlds.run(play, worlds => {
    ann = joined("Ann")
    id = start_dumplings(ann)
    (removed, stranger) = (invited(ann, id, "Bo"), joined("Mal"))
    ann.send(giving_role(ann, id, "Bo", :removed))
    (plain, rich) = (reporting(ann, id, [500, 200]), reporting(ann, id, [400, 150, 80]))
    _ = worlds.secretly_either(
      owner: ann,
      outsiders: [removed, stranger, anonymous()],
      () => ann.post_call(plain),
      () => ann.post_call(rich),
    )
  })
}

// Bo has no version in either world, and only one keeps what he withdrew. It has an ingredient that
// Ann's lacks, so it would show if it held up the list.
test "nobody else can tell that a withdrawn version is kept, even in the family" with scenarios {
  set_time_limit(10m)
  two_worlds.run(play, worlds => {
    ann = joined("Ann")
    id = start_dumplings(ann)
    (bo, cy) = (invited(ann, id, "Bo"), invited(ann, id, "Cy"))
    report(ann, id, [500, 200])
    report(cy, id, [500, 250])
    withdraw_version(cy, id)
    _ = worlds.secretly(owner: bo, outsiders: [ann, cy], () => {
      report(bo, id, [400, 0, 80])
      bo.post_call(Server.versions.withdraw(id, Seen.of(report_of(bo, id))))
    })

    for other in [copy ann, copy cy] { _ = other.post_call(Server.versions.put_back(id, "guess")) }
    put_back_version(cy, id)
    _ = ann.post_call(Server.ingredients.remove(id, "Butter"))
    _ = ann.post_call(Server.ingredients.make_main(id, "Water"))
    for other in [copy ann, copy cy] { _ = other.post_call(freeing(ann, id, "Bo")) }
    for role in [Role.removed, :relative] { ann.send(giving_role(ann, id, "Bo", role)) }
    _ = invited(ann, id, "Di")
    ann.send(giving_role(ann, id, "Di", :removed))
    ann.send(freeing(ann, id, "Di"))
  })
}

// Outsiders try every id that the secret's owner is sent, and a link shows the unclaimed names to
// whoever has it. So the owner here is a relative, who is never sent the link that's in force.
test "nobody outside the family can tell its names, teachers, requests, ingredients or offers"
    with scenarios {
  set_time_limit(10m)
  two_worlds.run(play, worlds => {
    (ann, neighbor) = (joined("Ann"), joined("Mal"))
    id = start_dumplings(ann)
    (removed, relative) = (invited(ann, id, "Bo"), invited(ann, id, "Cy"))
    ann.send(giving_role(ann, id, "Bo", :removed))

    // The neighbor has a recipe of their own, so their calls get past the first refusal.
    own_id = start_dumplings(neighbor)
    _ = worlds.secretly_either(
      owner: relative,
      outsiders: [removed, neighbor, anonymous()],
      () => {
        choose_teacher(relative, id, "Cy", add_elder(relative, id, "Rosa", grandma_id))
        relative.send(Server.requests.ask(id, "Rum"))
        plan_for(ann, id, 40)
        offer_to_cook(relative, id, 25)
        ann.post_call(Server.ingredients.add(id, "Nutmeg"))
      },
      () => {
        for name in ["Karl", "Otto"] { _ = add_elder(relative, id, name, none) }
        ann.post_call(Server.ingredients.add(id, "Quark"))
      },
    )

    for outsider in [copy removed, copy neighbor] { _ = outsider.post_call(freeing(ann, id, "Bo")) }

    // A name that's taken in one family is still free in another.
    _ = neighbor.post_call(Server.family.add(own_id, Entry { name: "Rosa", teacher_id: none }))
    _ = neighbor.post_call(Server.requests.ask(own_id, "Rum"))
    _ = neighbor.post_call(Server.ingredients.add(own_id, "Nutmeg"))
  })
}

// For the same reason the owner here is a bystander, with a secret of their own.
test "only an organizer can tell what the invitation link is" with scenarios {
  set_time_limit(10m)
  two_worlds.run(play, worlds => {
    (ann, bystander) = (joined("Ann"), joined("Di"))
    (id, other_id) = (start_dumplings(ann), start_dumplings(bystander))
    (relative, removed) = (invited(ann, id, "Bo"), invited(ann, id, "Cy"))
    report(relative, id, [500, 200])
    ann.send(giving_role(ann, id, "Cy", :removed))
    _ = worlds.secretly_either(
      owner: bystander,
      outsiders: [relative, removed, anonymous()],
      () => {
        for _ in 0..2 { ann.send(Server.invitations.replace_code(id)) }
        bystander.post_call(Server.requests.ask(other_id, "Rum"))
      },
      () => bystander.post_call(Server.requests.ask(other_id, "Gin")),
    )
  })
}

test "a stranger gets the same answer for a real recipe as for a made-up one" with scenarios {
  play(() => {
    (id, stranger) = (start_dumplings(joined("Ann")), joined("Mal"))
    for asked in [id, "made-up"] {
      expect stranger.send(Server.drift.of_recipe(asked)) fails e
        and e.kind is :not_found
        and e.message == no_such_recipe().message
      expect stranger.send(Server.party.reopen(asked)) fails e
        and e.kind is :not_found
        and e.message == no_such_recipe().message
      expect stranger.send(Server.invitations.open(asked, "guess")) fails e
        and e.message == "That invitation link doesn't work. Ask the organizer for a new one."
    }
  })
}

// This is called for each of two families, on one server.
fn set_up_family(name: Str) -> Customer {
  (organizer, signed_out) = (joined(name), joined("old-{name}"))
  expect signed_out.post("/_calls/sign_out", "").status() == 204
  details = Details {
    dish: "Pie of {name}",
    grandma: "Oma",
    party_on: time.Date.parse("2027-06-12"),
  }

  id = organizer.send(Server.recipes.start(NewRecipe {
    details,
    ingredients: ["Flour", "Spice of {name}"],
    main: "Flour",
    name,
  }))

  _ = add_elder(organizer, id, "Aunt of {name}", none)
  choose_teacher(organizer, id, "Aunt of {name}", grandma_id)
  relative = invited(organizer, id, "cousin-{name}")
  _ = add_elder(organizer, id, "niece-{name}", none)
  niece = joined("niece-{name}")
  take_name(niece, organizer, id, "niece-{name}")
  relative.send(Server.requests.ask(id, "Secret of {name}"))
  leaver = invited(organizer, id, "left-{name}")
  organizer.send(giving_role(organizer, id, "left-{name}", :organizer))
  report(relative, id, [500, 7], grandma_id)
  describe(relative, id, 4)
  organizer.send(Server.ingredients.make_main(id, "Flour"))
  organizer.send(Server.ingredients.move(id, "Flour", "Spice of {name}"))
  withdraw_version(relative, id)
  put_back_version(relative, id)
  report(niece, id, [500, 9])
  withdraw_version(niece, id)
  plan_for(organizer, id, 40)
  offer_to_cook(niece, id, 10)
  organizer.send(cancelling(organizer, id, "niece-{name}"))
  offer_to_cook(relative, id, 25)
  organizer.send(closing(organizer, id))
  organizer.send(Server.party.reopen(id))
  _ = invited(organizer, id, "freed-{name}")
  organizer.send(giving_role(organizer, id, "freed-{name}", :removed))
  organizer.send(freeing(organizer, id, "freed-{name}"))

  removal = organizer.new_call(giving_role(organizer, id, "left-{name}", :removed))
  Customer {
    leavers: [(leaver, removal)],
    people: [organizer, relative, niece],
    refused: [(signed_out, "/_calls/account/my_name")],
  }
}
