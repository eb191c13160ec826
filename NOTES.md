# Notes

## Open questions about the spec
None.

## Rules that must always hold
A version means one that isn't withdrawn, unless a rule says so.

1. Only its cook can report, change, withdraw or put back a version, or change that cook's name or whom they learned from. Organizers are no exception.
2. Nobody is their own teacher, through any chain, and every teacher is the great-grandmother or someone in the tree.
3. The chosen recipe is always one that somebody submitted, and no other has a smaller total difference in scaled grams. Every version and every ingredient counts once, and an omitted ingredient counts as zero. Rounding, methods, servings, guests and offers never change a total or the choice.
4. Every version has some of the main ingredient, and uses only ingredients on the list. Its cook has exactly one place in the tree.
5. Only a recipe's family can see it. A stranger can't tell that it exists, and joining takes its link.
6. Every recipe has an organizer, nobody changes their own role, and nobody may do more than the table below gives them.
7. Reporting closes only on the recipe that the organizer was shown. It's refused, and they're told, if the chosen cook, the list, its main ingredient, the batch, that version's amounts, story, steps or servings, or an estimated helping has changed since, even with no guests set. No other change stops it.
8. While reporting is closed, the same cook stays chosen, and no version's amounts, story, method or servings change. Names, teachers, the batch, the guests and the offers still can.
9. What an organizer does to one person never lands on another who has since taken that name, but is refused with the reason. That covers changing a role, freeing, correcting or erasing a name, and cancelling an offer. Someone who has only renamed themselves, or has left and taken their name back, is still the same person.
10. A name is freed only if its person is removed at that moment and has no version. That never changes a version, whom anyone learned from, or the chosen recipe.
11. The offers to cook never add up to more than the guests, even when people act at once, and each belongs to someone who is in the family.
12. A withdrawn version counts for nothing and holds nothing up, and nobody but its cook can see it or tell that it's kept. If it's put back, it's exactly the one that was withdrawn.
13. No account, relative, ingredient, request, dish or great-grandmother is given a blank name.
14. No account or recipe grows past the limits in README.md. A recipe that someone was removed from counts toward theirs until their name there is freed.

| Who | May |
|-|-|
| A visitor | Create an account, look at the example, and see the dish and the great-grandmother's name on an invitation that they hold |
| Anyone who is signed in | Start a recipe, which makes them its organizer. Join one by its invitation link, which shows them the names that are waiting to be claimed |
| A relative | See the whole recipe, with its requests, but not its invitation link or anyone's email address. Report, change, withdraw and put back their own version. Add someone who has no account to the tree, and correct or erase those whom they added, even after leaving and coming back. Ask for a missing ingredient. Make, change and take back their own offer to cook. Leave |
| An organizer | All that a relative may, except leave. Change the details and the ingredients, decline a request, see and replace the link, correct or erase anyone who has no account, change other people's roles, free a name, set and clear the guests, cancel anyone's offer, close and reopen reporting, and delete the recipe |
| Someone who was removed | Nothing, even with a new link, until an organizer lets them back in or frees their name |

Nobody is in charge of the whole site, so no account can see every family.

## Other rules
### Accounts and forms
- Someone who is creating an account can correct their address or ask for a new code on the same form, which keeps their name and password. A code lasts an hour, and only for the address that it went to. After five in a row, an address is mailed one every 12 minutes at most. The form reads the same past that, and whether or not the address has an account.
- A new recipe, a version, a change of details, a number of guests or an offer that's left half done stays on that device until it's saved or discarded, or its author signs out or comes back after their session has ended.

### Names
- Two relatives in a tree can't have the same name, and nor can two ingredients. Case, spacing and invisible characters don't tell them apart. Accents do, and so do letters of another alphabet that look alike. A relative may share the great-grandmother's name.
- A name is saved as it was typed. On screen and in print it takes the direction of its first letter, and what's round it still runs from left to right.
- A blank or repeated name that an earlier release saved holds nothing up, and can be kept through another edit or taken by someone who joins. Every start logs each repeated one, with its recipe's id. A blank request can only be declined, and a blank step goes when its cook next saves. Someone whose account has a blank name is asked for another when they start a recipe.

### The tree and the family
- The great-grandmother is the top of the tree, and has no account or version. The tree shows five generations at a time, and a longer line continues further down.
- Someone can have learned from a relative who has no account, or not know whom they learned from. A name keeps its teacher and its students when it's changed, taken, left or freed. A request for an ingredient is shown under that name as it now reads, or under "Someone" once it's erased.
- A name can be erased from the tree if it has no account and nobody learned from it.
- Removing someone replaces the invitation link, and doesn't free their name. Someone can leave once they've withdrawn their version, and their name stays in the tree with no account.
- Freeing a name is as if its person had left, so they can't be let back in, but can join by the current link. It's offered for everyone who was removed, asks first, leaves the link alone, and works while reporting is closed. It's refused if the name has changed since it was shown. If they have a version, the refusal says that they can withdraw it if they're let back in.
- A recipe can be deleted only while its reporting is open and nobody else has joined it.

### Versions and ingredients
- A blank amount and 0 both leave an ingredient out, and the form previews nothing else as left out. A form shows a saved whole amount with no decimal.
- A method and servings are optional. A method is typed with one step on each line, and blank lines and the spaces round a step are dropped before anything is counted. A step's own number is saved though it isn't shown, and one that goes on with a digit, as in "2.5 hours", is shown too.
- The page names the versions that tie with the chosen one. Editing a version or putting it back keeps its place in a tie, and withdrawing it and reporting again doesn't.
- Withdrawing asks first, and says that the family will no longer see the version, and that it's kept. A cook's last withdrawn version is kept even while they're removed, until they save a new one or leave, their name is freed, or the recipe is deleted.
- "Put back my version" is on the screen where a cook reports. It leaves their teacher as it is now, and discards what's half typed there. It's refused, with the reason, while reporting is closed, if the version lacks the main ingredient or uses one that's no longer listed in the same spelling, or if the screen is out of date. The version then stays kept, and its cook can't open it to adjust it.
- An ingredient that a version uses can't be removed or renamed, and the main one can only be changed to one that every version has.

### The party
- The party's date is only shown, and doesn't close the reporting.
- One guest needs the chosen version's main ingredient divided by its servings, and the rest keep its proportions. If it gives no servings, a guest needs the middle amount among the versions that do, even a removed cook's, or the larger of the middle two, and the card says that it's an estimate. Only what's shown is rounded, and a card may exceed 100 kg.
- With no guests, or no version that gives servings, the card is at the usual batch, and the screen says what's missing.
- A card has only the chosen cook's steps. While reporting is open, it says that the recipe may still change.
- An amount from 1 g to 100 kg in the Party screen's field rescales the whole party's card for that viewer alone, and it then names no guests. It never rescales their own card. Anything else there gets a message, and counts as blank.
- Once guests are set, each person can have one offer, for a whole number of them. Guests and offers need no version, and stay if the choice moves. An offer ends for good when its person leaves or is removed.
- An offer for more than are left is refused, and so is lowering the guests below the offers' sum, or clearing them while there are offers. Each refusal says how many are left, and a changed offer can use the guests that it already has. Cancelling an offer or taking it back is refused if it has changed since it was shown.
- A cook's own card has their name and is scaled for their guests, or they're told that no version gives servings. The screen shows one card at a time, and that's the one that prints.
