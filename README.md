# How Grandma Really Made It

A family pieces together a recipe that their great-grandmother never wrote down. An organizer lists the ingredients and sends out a link. Each relative reports their amounts and who taught them. The app scales every version to the same amount of the main ingredient, draws the tree of who taught whom with each change marked, and picks the version that's closest to all the others, as a card to print for the party.

    stet run --watch    # serves it at http://127.0.0.1:8081, and needs Node 22.15 or later
    stet test           # runs the tests; add --scripts to run the built server too
    stet prove          # proves the claims

It needs no settings or data. Create an account with the code that `stet run` prints in place of a mail, and start a recipe. /example shows a made-up family. NOTES.md has the rules, who may do what, and the open questions.

## What's proved
- **The choice.** It's always a version that somebody submitted, and there is one whenever anybody has reported. Of the versions that are compared, none has a smaller total difference, with omitted ingredients as zero and no rounding. Fetching the family's versions and ingredients, ordering the versions for a tie, and turning the totals into ranks and grams are only tested.
- **Teachers.** A saved tree never makes anyone their own teacher, through any chain. The function that changes a teacher refuses exactly when that would happen, and changes nobody else's.
- **Versions.** No mutation lets anyone but its cook add, change or remove a version, or change a cook's name or teacher.
- **Roles.** No mutation lets anyone but an organizer change a recipe or someone else's role, leaves a recipe with no organizer, or lets someone outside the family change its tree. That joining takes the right link is only tested.
- **Closing.** While reporting is closed, no mutation changes a version or which ingredient is the main one.

These proofs take Stet's store on trust. That each mutation saves what was asked for is only tested.

## What's checked on every change
Every version has the main ingredient and only listed ones, and no change to the list breaks that. This isn't proved, but a change that broke it wouldn't be saved.

## What's only tested
- That families are kept apart. Recipes and versions are private rows, and the tests try each of a recipe's routes as an outsider.
- The changes that the tree marks, and everything else on the page, which the tests read back against figures that were worked out by hand.
- People acting at once, screens that are out of date, lost replies, crashes and restarts.
- The largest family, of 100 cooks with 30 ingredients, which test/largest_family.py checks against exact fractions.

## Finding your way
- src/ is the server. Start with state.stet for the data, rules.stet for what every change must keep true, and access.stet for who may see what. center.stet makes the choice, lineage.stet keeps the tree, and drift.stet puts them together for the screens.
- site/ is the page, which starts in site/src/app.stet. share/ has what both sides use.
- The page uses Stet's look, data tables, sortable list, dialogs, menus, toasts, tooltips, MultiSelect and icons. It leaves out these:
  - extra/tree_view draws one-line rows to select, where each cook needs a card with their changes, and branches that are always open.
  - extra/zoomable shrinks a picture to fit, which would make the changes unreadable on a phone. The tree reflows instead.
  - widgets/tabs switches panels within a screen, and a recipe's screens have addresses, so they're links.
  - extra/diff_view compares text, and these changes are amounts.

## Putting it online
For a hosting service, run `stet release --verify --target x86_64-linux-gnu` and then `stet deploy docker`, which adds a Dockerfile and out/backup. Ship everything in out/, and give it these settings. `stet doc DEPLOY BACKUPS` has the rest. After changing a saved type, run `stet accept` first.
- HOST=0.0.0.0 serves other machines, and PORT is 8080 by default. HOSTS lists the names that people call it by, separated by commas, such as recipes.example.com. The server refuses any other, apart from an address or a local name such as localhost.
- STET_BEHIND_PROXY=https says that a proxy in front of it handles TLS. With no proxy, as on a local network, set it to `none`. Passwords and cookies then travel unencrypted. An invitation's code is in its path, so keep the proxy's access log private.
- DATA is the folder that it saves in, which has to be on a disk that lasts. After the first start, set DATA_THERE=1, so that it won't start empty if that disk is missing. Back it up with `out/backup --from FOLDER --to NEW_FOLDER`, and never with cp.
- SMTP is the mail relay's HOST:PORT, and SMTP_LOGIN is user:password@HOST if it needs a login. MAIL_FROM is the sender's address, and SITE_URL is where a mail's links lead. The built server starts without these, but nobody can create an account until it can mail them a code. To try it on your own machine, SMTP=log prints each mail.
