# How Grandma Really Made It

This web app helps a family piece together a recipe that their great-grandmother never wrote down. Each relative reports how much of each ingredient they use, and who taught them. The app scales every version to the same amount of the main ingredient, and draws the tree of who taught whom with each change marked. It then picks the version that's closest to all the others, and makes a card to print for the party.

## Try it
You need Stet, and Node 22.15 or later. This starts the server, which saves in the folder data/ and needs no settings:

    stet run

The family in this example has three cooks, and their amounts are in grams.

| Cook | Flour | Water | Salt | Serves |
|-|-|-|-|-|
| Ann | 500 | 200 | 5 | 4 |
| Bo | 1000 | 500 | 15 | 6 |
| Cy | 300 | 180 | (leave it blank) | 2 |

1. Open http://127.0.0.1:8080, and press "Create an account". Enter ann@example.com, the name Ann and a password, and press "Create my account". No mail is sent, so copy the code from the server's output, where it follows "Your code to join", and press the button again.
2. Press "Start a recipe". Enter Dumplings as the dish, and Oma as whose recipe it was. Type `Flour, Water, Salt,` as the ingredients, pick Flour as the main one, and press "Start the recipe". Ann is now its organizer.
3. Press "Report my version", enter Ann's row of the table, and press "Save my version".
4. On the Party screen, enter 40 as the number of guests, and press "Save the guests".
5. On the Family screen, press "Copy link". Then sign out, from the menu under Ann's name.
6. Open the link, create an account for Bo, press "Join the family", and save his version. Sign out, and do the same for Cy.

The Compare screen now scales each version to 500 g of flour, and adds up how far it is from the other two. Bo's total is 110 g, Ann's is 157.5 g and Cy's is 162.5 g, so his is chosen. The Party screen shows this card:

    Dumplings
    in Bo's version
    For 40 guests
    Flour   6,666.7 g
    Water   3,333.3 g
    Salt    100 g

Anyone in the family can then offer to cook for some of the guests, and gets their own card. An organizer presses "Close reporting" when it's time to shop. To see a larger family's tree, open /example.

## Limits that a family could meet
- Only someone with an account can report, and only its cook can change or withdraw a version. So a removed person's version stays, and can be chosen.
- Anyone with the link can take a name that has no account, and then change it. An organizer can remove them and choose "Free this name", but not while they have a version.
- A new main ingredient keeps the old one's batch, so 500 g of flour becomes 500 g of salt until it's changed in Settings.
- A cook can put back a version that they withdrew, but leaving the recipe deletes it.
- A card numbers the steps, and drops only a step's own number, such as the second's "2." or "2)". So a heading among the steps brings back double numbers, and "2.)" leaves its bracket.
- A name can't be blank, and a blank line isn't a step. Blank means only spaces and the invisible characters that Unicode calls default ignorable, such as a soft hyphen. Any other character counts, even the empty Braille cell U+2800. An account can't be renamed.
- A Hebrew or Arabic name reads in its own direction, but stories and steps take the page's.
- A recipe has room for 100 people, 2 to 30 ingredients and 30 waiting requests for more, and an account can be in 200 recipes. Amounts go up to 100 kg, in tenths of a gram, and servings and guests are whole numbers from 1 to 1,000.
- A person's name has up to 60 characters, a dish's 80 and an ingredient's 40. A story has up to 2,000, and a method has up to 20 steps of 500.
- The page has three known slips. A tab that's left open overnight keeps yesterday's countdown, a version's sheet reopens by itself if that version is withdrawn and comes back, and a long name can run off an invitation on a phone.

NOTES.md has the other rules, and who may do what.

## What's proved
`stet prove` proves these for every input. They cover the server and the arithmetic that it shares with the page. **Everything on the page is only tested, including the printed cards.**

- **The choice is fair.** Once anybody has reported, a submitted version is chosen, and no other has a smaller total difference, with no rounding. A tie goes to the first that was reported. Every version that isn't withdrawn counts once, and guests and offers never move the choice.
- **The figures are right.** The screens are sent everyone in the tree once, with what they reported, their exact rank, and each scaled amount and total to the nearest tenth of a gram. Just the real changes from their nearest teacher who has a version are marked.
- **The tree holds together.** Nobody is their own teacher through any chain, and every teacher is the great-grandmother or someone in the tree.
- **A version is its cook's.** Nobody else can change it, or their name or teacher. It's saved as it was sent, and has the main ingredient and only listed ones. Splitting a method into steps is only tested.
- **A withdrawn version comes back exactly as it was,** whenever its cook is in the family and asks for it, while reporting is open and it still fits the list. It's kept until they have a version again or are no longer a member. That nobody else can tell it's kept is only tested.
- **Only an organizer runs a recipe,** and every recipe has one. Nobody else changes its details, list, link or guests, closes it, or changes another's role or ends another's offer.
- **An organizer's request reaches the right person.** A change of role, a freed name or a cancelled offer never lands on someone who has since taken that name. A name is freed only if its person was removed and has no version, and the same cook stays chosen.
- **Closing holds the recipe still.** The same cook stays chosen, and no version changes. A request to close succeeds only if it brings just what the cook whom it names has saved. That it has to name the chosen cook and the estimated helping is only tested.
- **The party adds up.** The offers never exceed the guests, each is by someone in the family, and nobody makes or changes another's. The functions that work out a guest's helping and scale an amount are right to a tenth of a gram. That they're given the right figures is only tested.
- **Outsiders are kept out.** Only a member who hasn't been removed, or someone with the current link, gets into a recipe, and only an organizer can ask for that link. An outsider gets the same refusal whether or not the recipe exists.
- **The saved data stays tidy.** No change gives anything a blank name, lists an ingredient twice in the same spelling, or passes the limits on people, requests and recipes. Deleting a recipe leaves none of its rows. Which texts count as blank is only tested.

Most of these say what can't happen, and not that a fair request is accepted. They don't cover a call that panics, or how long one takes. They trust Stet's sign-in and its store, that new ids sort in order, and that two accounts' hashes differ. AGENTS.md lists the few short functions that they also rely on.

## What's only tested
`stet test --scripts` runs the real page against the real server, and checks these:

- Each screen and card shows figures that were worked out by hand, as in the example above, and a button acts on the person or the recipe that was shown.
- Fair requests are accepted and do what was asked. Generated runs of them are compared with a plain model.
- One family learns nothing about another, a link shows only its invitation, no reply gives a relative the link, and a replaced link stops working.
- Only an organizer declines a request, and only they or whoever added someone with no account can correct that person.
- Nothing is lost or done twice when people act at once, a reply is lost, a form is interrupted or the server crashes. Signing up gets past a mistyped address or an expired code.
- The server starts on every earlier shape of the saved data, and the family can carry on.
- The largest family's totals match exact fractions, and Chromium draws right-to-left names in the right order.

That no two relatives or ingredients are given names that read the same isn't proved, but it's checked on every change.

## Putting it online
For a hosting service, run `stet release --verify --target x86_64-linux-gnu` and then `stet deploy docker`, which adds a Dockerfile and out/backup. Ship everything in out/, and give it these settings. `stet doc DEPLOY BACKUPS` has the rest. After changing a saved type, run `stet accept` first, and after an upgrade of the saved data, search the log for "the same name". A release from before methods, servings, guests or withdrawn versions were saved refuses data that has them, so back it up before upgrading.
- HOST=0.0.0.0 serves other machines, and PORT is 8080 by default. HOSTS lists the names that people call it by, separated by commas, such as recipes.example.com. The server refuses any other, apart from an address or a local name such as localhost.
- STET_BEHIND_PROXY=https says that a proxy in front of it handles TLS. With no proxy, as on a local network, set it to `none`. Passwords and cookies then travel unencrypted. An invitation's code is in its path, so keep the proxy's access log private.
- DATA is the folder that it saves in, which has to be on a disk that lasts. After the first start, set DATA_THERE=1, so that it won't start empty if that disk is missing. Back it up with `out/backup --from FOLDER --to NEW_FOLDER`, and never with cp.
- SMTP is the mail relay's HOST:PORT, and SMTP_LOGIN is user:password@HOST if it needs a login. MAIL_FROM is the sender's address, and SITE_URL is where a mail's links lead. The built server starts without these, but nobody can create an account until it can mail them a code. To try it on your own machine, SMTP=log prints each mail.

## Changing it
The server is in src/, the page is in site/, and share/ has what both use. AGENTS.md says where to start. `stet run --watch` serves the app at http://127.0.0.1:8081, and follows your edits.

The page uses Stet's ready-made parts, apart from these:
- extra/tree_view draws one-line rows, where each cook needs a card, and extra/zoomable would shrink the tree until a phone couldn't show its changes.
- widgets/tabs switches between the party's cards, but a recipe's screens have addresses, so they're links.
- extra/sortable isn't used for the steps, which are one text that can be pasted whole, nor extra/data_table for the offers, which have nothing to sort.
- extra/diff_view compares text, and these changes are amounts.
