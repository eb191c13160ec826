# How Grandma Really Made It

A family pieces together a recipe that their great-grandmother never wrote down. An organizer lists the ingredients and sends out a link. Each relative reports their amounts and who taught them. The app scales every version to the same amount of the main ingredient, draws the tree of who taught whom with each change marked, and picks the version that's closest to all the others, as a card to print for the party.

A version can also give its method, and how many people it serves. On the Party screen, an organizer sets the number of guests, and the card is scaled for them. Relatives offer to cook for some of the guests, and each gets their own card to print.

A cook who withdraws their version can put it back, from the screen where they report. Until then it counts for nothing, and nobody else can see it. That's refused while reporting is closed, or while the list of ingredients no longer fits it.

    stet run --watch    # serves it at http://127.0.0.1:8081, and needs Node 22.15 or later
    stet test           # runs the tests; add --scripts to run the built server too
    stet prove          # proves the claims

It needs no settings or data. Create an account with the code that `stet run` prints in place of a mail, and start a recipe. /example shows a made-up family. NOTES.md has the rules, and who may do what.

If the wrong person takes a name in the tree, an organizer removes them on the Family screen, and then chooses "Free this name". **A name can't be freed while that person has a version,** since only its cook may withdraw one. They can do that if they're let back in while reporting is open. If they won't, the name stays theirs.

## What's proved
These hold for every mutation, including any that's added later, unless a line names the functions that it's about. A version means one that isn't withdrawn, unless a line says so.

- **The choice.** In the answer that the screens are sent (`drift.of_recipe`), every saved version is compared exactly once. The chosen one is a version that somebody submitted, and there is one whenever anybody has reported. None has a smaller total difference, with omitted ingredients as zero and no rounding, and a tie goes to the one that was reported first. Nobody in the family is refused that answer.
- **Each cook's card.** In the same answer, everyone in the tree is listed once, with their own name, teacher, amounts, story, steps and servings. Each rank is exact, and each scaled amount and total is right to the nearest tenth of a gram.
- **The changes.** A card lists just the ingredients that differ from the nearest teacher who has a version, each with the right kind and size. Cooking the same recipe in another quantity is never a change.
- **Teachers.** A saved tree never makes anyone their own teacher, through any chain, and every teacher is the great-grandmother or someone in the tree. The function that changes a teacher refuses exactly when there would be a loop, and changes nobody else's.
- **Versions.** Nobody but its cook can add, change or remove a version, or change a cook's name or which person taught them. That person's name isn't covered. Every version has some of the main ingredient and only listed ones, and has exactly one place in the tree. When `versions.save` succeeds, it has saved the amounts, the story, the servings and the teacher that were sent, and the steps that `method.steps_in` finds in the method. Finding those is only tested.
- **Withdrawing and putting back.** `versions.withdraw` takes the caller's version out of those that are compared, and keeps it exactly. `versions.put_back` restores exactly that, with its place in a tie, and neither changes any other row of the app's. Putting back succeeds just when the caller is in the family, names their own kept withdrawal, reporting is open and the version fits the list. A withdrawn version is kept, unaltered, until its cook has a version again or is no longer a member, and no longer. Being removed doesn't end it.
- **Who sees a withdrawn version.** Outside the module that stores it, only `versions.mine` and `versions.put_back` can ask for one. The first sends the id of the caller's own. That nobody else can tell that one is kept, from any reply or refusal, is only tested.
- **The list.** No ingredient is on it twice with the same spelling.
- **Roles.** Nobody but an organizer can change a recipe or someone else's role, nobody outside the family can change its tree, and no recipe is left with no organizer.
- **Freeing a name.** Nobody but an organizer can take someone else's account off a name, and only if that person was removed and has no version. When `membership.free_name` succeeds, the name has no account, the account is no longer a member, and no other row of the app's has changed, but for any version that it had withdrawn, which is deleted. So every version, every teacher and the link are as they were, and the same cook is chosen.
- **Closing.** While reporting is closed, the same cook stays chosen, and no version's amounts, story, method or servings change, whatever happens to the list or the tree. Names, teachers, the size of the batch, the guests and the offers can still change.
- **Guests and offers.** The saved offers never add up to more than the guests, and each belongs to someone who is in the family. Only an organizer changes the guests. Nobody makes or changes another's offer, and only an organizer ends another's. The functions in src/plan.stet refuse exactly when the offers wouldn't fit. When a mutation in src/cooking.stet succeeds, it has made the change that was asked for, and no other to the app's rows.
- **Planning doesn't move the choice.** The totals and the choice depend on nothing but the reported amounts, the list, the batch and the order of reporting. Setting the guests or an offer changes none of those, and saving a version with another method or other servings keeps its place in a tie.
- **Scaling for guests.** Of the servings that `servings.helping` is given, it takes the chosen version's, or else the middle helping, or the larger of the middle two, as an estimate. `servings.for_guests` is right to the nearest tenth of a gram. It gives back what a cook reported for the number that they serve, and two shares of the guests add up to the whole to within a tenth. That the page gives them the right figures, and shows their answers, is only tested.
- **Deleting.** A deleted recipe leaves no members, people, teachers, versions, withdrawn versions, requests, guests or offers in the tables.
- **Limits.** No change takes an account past 200 recipes, a tree past 100 people or a recipe past 30 requests. Nothing but the server library's rate of sign-ups limits the number of accounts.
- **Privacy.** A Reader for a recipe goes only to a member who hasn't been removed, or to someone with the link that's in force, and both ways of joining take that link. The rules and a start's check of names read every recipe, and return no rows. An outsider who names a recipe without its link gets the same refusal whatever is saved, and whether or not the recipe exists. `invitations.code` gives the link only to an organizer.

### Where the proofs stop
- They take Stet's store on trust. That includes its ids, which are never repeated and sort in the order that they were made. Ties, and a choice that stays through closing or freeing, rest on that, and on a first report's being given a new id, which is only tested.
- They end at what the server sends, and at the functions in share/, so none covers the page. Nor do they cover a call that panics, or how long one takes.
- The compiler keeps other modules out of a family's tables, so they go through src/rows.stet, which takes a Reader for all but the caller's own memberships and a new recipe. That each function there keeps to its Reader's recipe is only tested.
- The claims read the rows through a few short functions that the code uses too, so a slip there would change both: `contents` in src/rows.stet, `Lineage.teacher_of`, `Plan.offer_of`, `Plan.offered`, `Recipe.allows` and `saved_report`.
- The proof about refusals covers the exports that are listed in src/privacy.stet, so add each new one there.

## What's checked as it runs
- No ingredient or relative is given a name that `is_same_name` takes for another's in that recipe. This isn't proved, but a change that broke it wouldn't be saved. Which names count as the same is only tested.
- Every start looks through all the saved names, and logs a line such as `recipe ID has two relatives with the same name` for each one that repeats another. It still starts, since earlier releases allowed some such pairs.
- The rules in src/rules.stet and src/guards.stet run on every change, even those that are proved. A release also runs those in guards.stet on the rows that it starts with, and it's proved that it can't start on rows that break src/invariants.stet.
- Each comparison first tests that every version has the main ingredient. It's proved that saved versions pass, and the example's are only tested.

## What's only tested
- That a fair request is accepted, and that mutations other than `membership.free_name` and those in src/versions.stet and src/cooking.stet do what was asked. src/routes.tests plays generated reports, withdrawals, putting back, changes to the list and to roles, freed names, closings, servings, guests and offers against a plain model, and scenes cover the rest.
- That the list of offers and the number of guests left are sent as they're saved, and what a refusal says.
- That a new link isn't a copy of anything that a relative has been sent, and that replacing it or removing someone ends the old one.
- That only an organizer declines a request, and that only an organizer or whoever added them corrects someone who has no account.
- That a member of one family learns nothing about another from their own recipe's routes, that no other reply gives a relative the link, and that a link shows only the dish, the great-grandmother and the unclaimed names. src/access.tests tries every route as an outsider, and compares two worlds that differ in amounts, in names, teachers, requests, ingredients and offers, in the link, and in whether a withdrawn version is kept.
- That a start finds each repeated name and logs only ids, and that a family with such a pair can carry on.
- Everything on the page, which the tests read back against figures that were worked out by hand. That includes drawing everyone once, in trees of generated shapes, showing a step's own number once, and printing one card at a time.
- That a family which was saved before there were methods, servings or guests, or before withdrawn versions were kept, carries on.
- People acting at once, screens that are out of date, forms that are interrupted, lost replies, crashes and restarts.
- The largest family, of 100 cooks with 30 ingredients and the longest methods, which test/largest_family.py checks against exact fractions. They then all offer to cook at once, and all withdraw and put back their versions.

## Finding your way
- src/ is the server. Start with state.stet for the data, rows.stet for the only way to it, rules.stet and invariants.stet for what every change must keep true, and access.stet for who may see what. center.stet makes the choice, lineage.stet keeps the tree, and drift.stet puts them together for the screens, as drift_spec.stet says it must. plan.stet keeps the guests and the offers, and cooking.stet changes them. namesakes.stet is a start's check of names. closed_choice.stet and privacy.stet are only proofs.
- site/ is the page, which starts in site/src/app.stet. share/ has what both sides use, and servings.stet there scales a card for its guests.
- The page uses Stet's look, data tables, sortable list, dialogs, menus, tabs, toasts, tooltips, MultiSelect, drafts and icons. It leaves out these:
  - extra/tree_view draws one-line rows to select, where each cook needs a card with their changes, and branches that are always open.
  - extra/zoomable shrinks a picture to fit, which would make the changes unreadable on a phone. The tree reflows instead.
  - widgets/tabs switches between the party's cards, but a recipe's screens have addresses, so they're links.
  - extra/sortable isn't used for a method's steps. They're the lines of one text, which can be pasted whole and is drafted as the story is.
  - extra/data_table isn't used for the offers, which are a plain list in a narrow column, with nothing to sort or filter.
  - extra/diff_view compares text, and these changes are amounts.

## Putting it online
For a hosting service, run `stet release --verify --target x86_64-linux-gnu` and then `stet deploy docker`, which adds a Dockerfile and out/backup. Ship everything in out/, and give it these settings. `stet doc DEPLOY BACKUPS` has the rest. After changing a saved type, run `stet accept` first, and after an upgrade of the saved data, search the log for "the same name". A release from before methods, servings, guests or withdrawn versions were saved refuses data that has them, so back it up before upgrading.
- HOST=0.0.0.0 serves other machines, and PORT is 8080 by default. HOSTS lists the names that people call it by, separated by commas, such as recipes.example.com. The server refuses any other, apart from an address or a local name such as localhost.
- STET_BEHIND_PROXY=https says that a proxy in front of it handles TLS. With no proxy, as on a local network, set it to `none`. Passwords and cookies then travel unencrypted. An invitation's code is in its path, so keep the proxy's access log private.
- DATA is the folder that it saves in, which has to be on a disk that lasts. After the first start, set DATA_THERE=1, so that it won't start empty if that disk is missing. Back it up with `out/backup --from FOLDER --to NEW_FOLDER`, and never with cp.
- SMTP is the mail relay's HOST:PORT, and SMTP_LOGIN is user:password@HOST if it needs a login. MAIL_FROM is the sender's address, and SITE_URL is where a mail's links lead. The built server starts without these, but nobody can create an account until it can mail them a code. To try it on your own machine, SMTP=log prints each mail.
