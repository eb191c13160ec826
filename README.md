# How Grandma Really Made It

A family pieces together a recipe that their great-grandmother never wrote down. An organizer lists the ingredients and sends out a link. Each relative reports their amounts and who taught them. The app scales every version to the same amount of the main ingredient, draws the tree of who taught whom with each change marked, and picks the version that's closest to all the others, as a card to print for the party.

A version can also give its method, and how many people it serves. On the Party screen, an organizer sets the number of guests, and the card is scaled for them. Relatives offer to cook for some of the guests, and each gets their own card to print.

A cook who withdraws their version can put it back, from the screen where they report. Until then it counts for nothing, and nobody else can see it. That's refused while reporting is closed, or while the list of ingredients no longer fits it.

A name can't be blank, and a blank line of a method isn't a step. **A text is blank if it has only spaces and the invisible characters that don't tell names apart,** which are those that Unicode calls default ignorable, such as a zero-width space or a soft hyphen. That's the limit of the rule, so any other character that happens to draw nothing, such as the empty Braille cell U+2800, still counts as a name.

    stet run --watch    # serves it at http://127.0.0.1:8081, and needs Node 22.15 or later
    stet test           # runs the tests; add --scripts to run the built server too
    stet prove          # proves the claims

It needs no settings or data. Create an account with the code that `stet run` prints in place of a mail, and start a recipe. /example shows a made-up family. NOTES.md has the rules, and who may do what.

If the wrong person takes a name in the tree, an organizer removes them on the Family screen, and then chooses "Free this name". **A name can't be freed while that person has a version,** since only its cook may withdraw one. They can do that if they're let back in while reporting is open. If they won't, the name stays theirs.

## What's proved
The proofs cover what the server saves and sends, and the arithmetic in share/. **Everything on the page is only tested, including the cards that are printed.** A rule about what can change holds for every mutation, even one that's added later. A sentence that names a function is about that function alone. A version means one that isn't withdrawn, unless it says so.

- **The choice.** Whenever anybody has reported, one of the submitted versions is chosen. None has a smaller total difference, with omitted ingredients as zero and no rounding, and a tie goes to the one that was reported first. Every version counts exactly once, even if its cook was removed. Everyone in the family can get this answer (`drift.of_recipe`).
- **The figures.** That answer lists everyone in the tree once, with their own name, teacher, amounts, story, steps and servings. Each rank is exact, and each scaled amount and total is right to the nearest tenth of a gram.
- **The changes.** It marks just the ingredients in which a cook differs from their nearest teacher who has a version, each with the right kind and size. Cooking the same recipe in another quantity is never a change.
- **Teachers.** Nobody is their own teacher, through any chain, and every teacher is the great-grandmother or someone in the tree. The test for a loop refuses only a real one, and giving someone a teacher changes nobody else's (`Lineage.with_teacher`).
- **Versions.** Only its cook can add, change or remove a version, or change their own name or who taught them. Others can still rename a teacher who has no account. Every version has some of the main ingredient, only listed ingredients, and exactly one place in the tree.
- **Saving.** A version is saved with the amounts, story, servings and teacher that were sent, and with the steps that were found in its method (`versions.save`). That the right steps are found is only tested.
- **Withdrawing and putting back.** A withdrawn version leaves the comparison, and comes back exactly as it was, with its place in a tie. Neither step changes anything else (`versions.withdraw` and `versions.put_back`). Putting back succeeds just when its cook is in the family, asks for the one that's kept, reporting is open, and the version still fits the list.
- **Keeping a withdrawn version.** It's kept unaltered, even while its cook is removed. It's deleted just when they have a version again or are no longer a member, as when they leave or their name is freed. Outside the module that stores it, only `versions.mine` and `versions.put_back` can ask for one. That nobody else can see it, or tell that it's kept, is only tested.
- **The list.** No ingredient is on it twice with exactly the same spelling.
- **Blank names.** No account, relative, ingredient, request, dish or great-grandmother is given a name that `looks_blank`, though one that's already saved can stay. No step that's found in a method is blank (`method.steps_in`). Which texts count as blank is only tested.
- **Roles.** Only an organizer can change a recipe's details, list or link, close or reopen it, or change someone else's role. Nobody outside the family can change its tree, except by joining. Every recipe has an organizer.
- **The right person.** A request to change a role, free a name or cancel an offer names whom it's for by a hash of their place and their account. It gives no role, frees no name and ends no offer unless that account has the place now (`membership.set_role`, `membership.free_name` and `cooking.cancel_offer`). That takes it on trust that two accounts' hashes differ. That the page names the person whom it showed is only tested.
- **Freeing a name.** Only an organizer can free a name, and only if that person was removed and has no version. That takes their account off the name, ends their membership, deletes any version that they had withdrawn, and changes nothing else. The same cook stays chosen (`membership.free_name`).
- **Closing.** While reporting is closed, the same cook stays chosen, and no version's amounts, story, method or servings change. Names, teachers, the batch, the guests and the offers can still change, and so can the amounts on the party's card. A request to close succeeds only if the main ingredient, amounts, story, steps and servings that it brings are just what the cook whom it names has saved (`party.close`). That it also has to bring the chosen cook and the estimated helping, and that the page brings what it showed, is only tested.
- **Guests and offers.** The offers never add up to more than the guests, and each belongs to someone who is in the family. Only an organizer changes the guests. Nobody makes or changes another's offer, and only an organizer ends another's. The test of whether the offers fit is exact (src/plan.stet), and setting the guests, offering or cancelling makes just the change that was asked for (src/cooking.stet).
- **Planning doesn't move the choice.** The totals and the choice depend only on the reported amounts, the list and its main ingredient, the batch and the order of reporting. Guests and offers change none of those, and editing a version keeps its place in a tie.
- **Scaling for guests.** One guest's helping comes from the chosen version's servings. If it gives none, the helping is the middle one of those that are given, or the larger of the middle two, and is marked as an estimate (`servings.helping`). Each amount is right to the nearest tenth of a gram. Cooking for as many as a version serves takes just what its cook reported, and two shares of the guests add up to the whole to within a tenth (`servings.for_guests`). That these functions are given the right figures is only tested.
- **Deleting.** A deleted recipe leaves no members, people, teachers, versions, withdrawn versions, requests, guests or offers in the tables.
- **Limits.** No change takes an account past 200 recipes, a tree past 100 people or a recipe past 30 requests. Nothing but the server library's rate of sign-ups limits the number of accounts.
- **Privacy.** A request is let into a recipe only if it comes from a member who hasn't been removed, or brings the link that's in force. Both ways of joining take that link, and `invitations.code` gives it only to an organizer. An outsider who names a recipe without its link gets the same refusal whatever is saved, and whether or not the recipe exists. That a link shows only the invitation, and that one family's replies say nothing of another, is only tested.

### Where the proofs stop
- Most rules say what can't happen. Unless one says when a request succeeds, it's only tested that a fair request is accepted.
- They take Stet's sign-in and its store on trust. That includes the store's ids, which are never repeated and sort in the order that they were made. Ties, and a choice that stays through closing or freeing, rest on that, and on a first report's being given a new id, which is only tested.
- They don't cover a call that panics, or how long one takes.
- The compiler keeps other modules out of a family's tables, so they go through src/rows.stet. That takes a Reader, which is a pass for one recipe, for all but the caller's own memberships and a new recipe. That each function there keeps to its Reader's recipe is only tested. The rules and a start's check of names can read every recipe, but return no rows.
- The claims read the rows through a few short functions that the code uses too, so a slip there would change both: `contents` in src/rows.stet, `Lineage.teacher_of`, `Plan.offer_of`, `Plan.offered`, `Recipe.allows`, `holder_of`, `looks_blank` and `saved_report`.
- The proof about refusals covers the exports that are listed in src/privacy.stet, so add each new one there.

## What's checked as it runs
- No ingredient or relative is given a name that `is_same_name` takes for another's in that recipe. This isn't proved, but a change that broke it wouldn't be saved. Which names count as the same is only tested.
- Every start looks through all the saved names, and logs a line such as `recipe ID has two relatives with the same name` for each one that repeats another. It still starts, since earlier releases allowed some such pairs.
- The rules in src/rules.stet and src/guards.stet run on every change, even those that are proved. A release also runs those in guards.stet on the rows that it starts with, and it's proved that it can't start on rows that break src/invariants.stet.
- Each comparison first tests that every version has the main ingredient. It's proved that saved versions pass, and the example's are only tested.

## What's only tested
- That a fair request is accepted, and that mutations other than `membership.set_role`, `membership.free_name` and those in src/versions.stet and src/cooking.stet do what was asked. src/routes.tests plays generated reports, withdrawals, putting back, changes to the list and to roles, freed names, closings, servings, guests and offers against a plain model, and scenes cover the rest.
- That the list of offers and the number of guests left are sent as they're saved, and what a refusal says.
- That a new link isn't a copy of anything that a relative has been sent, and that replacing it or removing someone ends the old one.
- That each thing that an organizer can do to a person is refused, with the reason, once their name has passed to someone else, and is accepted if it has come back to them.
- That only an organizer declines a request, and that only an organizer or whoever added them corrects someone who has no account.
- That a member of one family learns nothing about another from their own recipe's routes, that no other reply gives a relative the link, and that a link shows only the dish, the great-grandmother and the unclaimed names. src/access.tests tries every route as an outsider, and compares two worlds that differ in amounts, in names, teachers, requests, ingredients and offers, in the link, and in whether a withdrawn version is kept.
- That a start finds each repeated name and logs only ids, and that a family with such a pair can carry on.
- Everything on the page, which the tests read back against figures that were worked out by hand. That includes drawing everyone once, in trees of generated shapes, showing a step's own number once, and printing one card at a time.
- That the sign-up form still leads to an account after a mistyped address, an expired code or a lost request, that it keeps to the limit on mails, and that it reads the same for an address that has an account.
- That a Hebrew or Arabic name reads in its own direction and leaves its neighbors in order, which test/name_direction.py measures in Chromium. That leaves out stories and steps, and the notes that Stet's forms write themselves, as when two people's edits clash.
- That a family which was saved before there were methods, servings or guests, or before withdrawn versions were kept, or with blank names and steps, carries on.
- People acting at once, screens that are out of date, forms that are interrupted, lost replies, crashes and restarts.
- The largest family, of 100 cooks with 30 ingredients and the longest methods, which test/largest_family.py checks against exact fractions. They then all offer to cook at once, and all withdraw and put back their versions, and reporting is closed.

## Finding your way
- src/ is the server. Start with state.stet for the data, rows.stet for the only way to it, rules.stet and invariants.stet for what every change must keep true, and access.stet for who may see what. center.stet makes the choice, lineage.stet keeps the tree, and drift.stet puts them together for the screens, as drift_spec.stet says it must. plan.stet keeps the guests and the offers, and cooking.stet changes them. namesakes.stet is a start's check of names. closed_choice.stet and privacy.stet are only proofs.
- site/ is the page, which starts in site/src/app.stet. share/ has what both sides use, and servings.stet there scales a card for its guests.
- The page uses Stet's look, data tables, sortable list, dialogs, menus, tabs, toasts, tooltips, MultiSelect, drafts and icons. It leaves out these:
  - extra/tree_view draws one-line rows to select, where each cook needs a card with their changes, and branches that are always open.
  - extra/zoomable shrinks a picture to fit, which would make the changes unreadable on a phone. The tree reflows instead.
  - widgets/tabs switches between the party's cards, but a recipe's screens have addresses, so they're links.
  - extra/sortable isn't used for a method's steps. They're the lines of one text, which can be pasted whole and is drafted as the story is.
  - extra/data_table isn't used for the offers, which are a plain list in a narrow column, with nothing to sort or filter.
  - extra/diff_view compares text, and these changes are amounts.

## Putting it online
For a hosting service, run `stet release --verify --target x86_64-linux-gnu` and then `stet deploy docker`, which adds a Dockerfile and out/backup. Ship everything in out/, and give it these settings. `stet doc DEPLOY BACKUPS` has the rest. After changing a saved type, run `stet accept` first, and after an upgrade of the saved data, search the log for "the same name". A release from before methods, servings, guests or withdrawn versions were saved refuses data that has them, so back it up before upgrading.
- HOST=0.0.0.0 serves other machines, and PORT is 8080 by default. HOSTS lists the names that people call it by, separated by commas, such as recipes.example.com. The server refuses any other, apart from an address or a local name such as localhost.
- STET_BEHIND_PROXY=https says that a proxy in front of it handles TLS. With no proxy, as on a local network, set it to `none`. Passwords and cookies then travel unencrypted. An invitation's code is in its path, so keep the proxy's access log private.
- DATA is the folder that it saves in, which has to be on a disk that lasts. After the first start, set DATA_THERE=1, so that it won't start empty if that disk is missing. Back it up with `out/backup --from FOLDER --to NEW_FOLDER`, and never with cp.
- SMTP is the mail relay's HOST:PORT, and SMTP_LOGIN is user:password@HOST if it needs a login. MAIL_FROM is the sender's address, and SITE_URL is where a mail's links lead. The built server starts without these, but nobody can create an account until it can mail them a code. To try it on your own machine, SMTP=log prints each mail.
