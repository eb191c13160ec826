# Notes

## Open questions about the spec
None.

## Rules that must always hold
1. Only its cook can report, change, withdraw or put back a version. That covers its amounts, its story, its method, its servings, the cook's name and whom they learned from, and organizers are no exception, so they can't strike one out.
2. Nobody is their own teacher, through any chain, and every teacher is the great-grandmother or someone in the tree.
3. The chosen recipe is always one that somebody submitted, and no other has a smaller total difference in scaled grams. Every saved version that isn't withdrawn counts once, and so does every ingredient. An omitted one counts as zero. Rounding never decides it.
4. Every version has some of the main ingredient, and uses only ingredients on the list. Its cook has exactly one place in the tree.
5. Only a recipe's family can see it. A stranger can't tell that it exists, and joining takes its link.
6. Only an organizer can change a recipe's details or ingredients, close it, or change someone's role.
7. Every recipe has an organizer.
8. While reporting is closed, the same cook stays chosen, and no version's amounts, story, method or servings change.
9. What one account can store is limited. It can be in 200 recipes, counting any that it was removed from until its name there is freed, and each has room for 100 relatives and 30 waiting requests.
10. Freeing a name never changes a version that counts, whom anyone learned from, or the chosen recipe.
11. Only an organizer can free a name, and never that of someone who is still in the family or who has a version.
12. The offers to cook never add up to more than the guests, even when people act at once, and each belongs to someone who is in the family.
13. Methods, servings, guests and offers never change a total or which version is chosen.
14. Only an organizer sets or clears the guests. Nobody makes or changes another person's offer, and only an organizer can cancel one.
15. Nobody but its cook can see a withdrawn version, or tell that it's kept.
16. A version that's put back is exactly the one that was withdrawn.
17. While it's withdrawn, a version has no effect on any total, card or choice, and holds nothing up. Where another rule says "version", it means one that isn't withdrawn.
18. What an organizer does to one person never lands on another who has since taken that name.
19. Reporting closes only on the recipe that the organizer was shown.
20. No name is saved that's blank, meaning that it has only spaces and the invisible characters that don't tell names apart. That goes for an account, a relative, an ingredient, a request, the dish and the great-grandmother.

### Who may do what
| Who | May |
|-|-|
| A visitor | Create an account, look at the example, and see the dish and the great-grandmother's name on an invitation that they hold |
| Anyone who is signed in | Start a recipe, which makes them its organizer. Join one by its invitation link, which shows them the names that are waiting to be claimed |
| A relative | See the whole recipe, but not its invitation link or anyone's email address. Report, change, withdraw and put back their own version. Add someone who has no account to the tree, and correct those whom they added. Ask for a missing ingredient. Make, change and take back their own offer to cook. Leave |
| An organizer | All that a relative may, except leave. Change the details and the ingredients, see and replace the link, correct anyone who has no account, change other people's roles, free a removed person's name, set and clear the guests, cancel anyone's offer, and close and reopen reporting |
| Someone who was removed | Nothing, even with a new link, until an organizer lets them back in or frees their name |

Nobody is in charge of the whole site, so no account can see every family.

## Other rules
- Someone who is creating an account can correct their address or ask for a new code on the same form, which keeps their name and password. A code lasts an hour, and only for the address that it went to. After five in a row, an address is mailed one every 12 minutes at most, and the form reads the same past that, and whether or not it has an account.
- Amounts are in grams, to a tenth, up to 100 kg. A blank and 0 both mean that it's left out. The version form doesn't preview anything else that isn't an amount as left out.
- A form shows a saved whole amount with no decimal, as in "2000".
- A version may have a method of up to 20 steps, each of up to 500 characters. It's typed with one step on each line. Lines that are blank as a name can be, and the spaces round a step, are dropped before anything is counted.
- A step that begins with its own number, as the second does with "2." or "2)", is shown without it, and is saved as it was typed. Any other number stays, and so does one with a digit straight after its point, as in "2.5 hours".
- A version may say how many people its reported batch serves. That and the party's guests are whole numbers from 1 to 1,000.
- A recipe has 2 to 30 ingredients.
- Two relatives in a tree can't have the same name, and nor can two ingredients. Case, spacing and invisible characters don't tell them apart. Accents do, and so do letters of another alphabet that look alike. A relative may share the great-grandmother's name.
- A blank name or step that an earlier release saved stays until it's changed, and holds nothing else up. Such a name can be kept through another edit, or taken over by someone who joins, and such a step goes when its cook next saves. A blank request can only be declined. Someone whose account has a blank name is asked for their name in the tree when they start a recipe.
- On every screen and in print, a name reads in its own direction, which is that of its first letter, and the names and figures round it still run from left to right. It's saved as it was typed.
- Every start logs each pair of relatives or ingredients in the saved data that have the same name, with the recipe's id. The server still starts, and that family can carry on.
- The great-grandmother is the top of the tree, and has no account or version.
- Someone can have learned from a relative who has no account, or not know whom they learned from.
- A teacher who has no account can be renamed, since a version names a place in the tree. Their students then read as having learned from the new name.
- Someone who joins can take over a name that has no account, with its teacher and its students. That needs nobody's consent.
- A version's changes are measured against the nearest teacher up the chain who has a version.
- The tree shows five generations at a time, and a longer line continues further down.
- A tie goes to the version that was reported first, and the page names the others. Editing a version keeps its place in a tie, and so does putting it back. Withdrawing it and reporting again doesn't.
- The last version that a cook withdrew from a recipe is kept, even while they're removed. It's deleted for good when they save a new version or leave, when their name is freed, or when the recipe is deleted.
- Withdrawing asks first, and says that the family will no longer see the version, and that it's kept for its cook.
- "Put back my version" is on the screen where a cook reports, whenever one is kept for them. It leaves their teacher as it is now, and discards whatever is half typed in that form.
- Putting back is refused while reporting is closed, if the version lacks the main ingredient, or if it uses one that's no longer listed with the same spelling. The refusal says which, and the version stays kept. Its cook can't open it to adjust it.
- A press on a screen that's out of date changes nothing and says why, whether there's nothing to put back or the cook has withdrawn again since.
- An ingredient that a version uses can't be renamed.
- The main ingredient can only be changed to one that every version has.
- The whole family sees the requests for ingredients that are waiting. An added ingredient counts as zero in the versions that are already in.
- A new recipe, a version, a change of details, a number of guests or an offer that's left half done stays on that device until it's saved or discarded, or its author signs out or comes back after their session has ended.
- The party's date is only shown. Reporting stays open after it, until an organizer closes it.
- Closing is refused, and the organizer is told, if the chosen cook, the list, its main ingredient or the batch has changed since it was shown, or that version's amounts, story, steps or servings, or an estimated helping. That goes for an estimate even if no guests are set. Names, teachers, guests, offers and the rest of another cook's version don't stop it.
- Closing holds the chosen cook, and each version's amounts, story, method and servings. Names, teachers, the batch, the guests and the offers can still change.
- Once guests are set, the party's card is scaled for them, and says so. One guest needs the chosen version's reported main ingredient divided by its servings, and the rest keep that version's proportions. Only what's shown is rounded, and a card may exceed 100 kg.
- If the chosen version gives no servings, one guest needs the middle amount among the versions that do, or the larger of the middle two, and the card says that it's an estimate. A removed cook's version counts in that too.
- With no guests, or no version that gives servings, the card is at the usual batch, and the screen says what's missing.
- A card has the chosen cook's steps, numbered, and never anyone else's. While reporting is open, it says that the recipe may still change.
- An amount from 1 g to 100 kg in the Party screen's field rescales the whole party's card for that viewer alone, and it then names no guests. It never rescales their own card. Anything else there gets a message, and leaves the card as if the field were blank.
- Once guests are set, anyone in the family can have one offer, to cook for a whole number of them. Guests and offers need no version, and stay if the choice moves.
- An offer for more than are left is refused, and so is lowering the guests below the offers' sum, or clearing them while there are offers. Each refusal says how many are left. Someone who changes their offer can also use the guests that it already has.
- Cancelling an offer, or taking it back, is refused if it has changed since it was shown.
- An offer ends when its person leaves or is removed. It doesn't come back with them, or pass to whoever takes their name.
- Someone with an offer also gets their own card, with their name, scaled in the same way for their guests. If no version gives servings, they're told so instead. The screen shows one card at a time, and that's the one that prints.
- Changing a role, freeing a name and cancelling an offer are refused, with the reason, if someone else has taken that name since it was shown. So are correcting and erasing a name that has since been taken. Someone who has only changed their own name, or has left and taken it back, is still the same person.
- Nobody changes their own role. Removing someone also replaces the invitation link, but doesn't free their name.
- Someone can leave once they've withdrawn their version, and their name stays in the tree.
- Freeing a removed person's name is as if they had left. The name stays as it reads, with its teacher and its students, and has no account. Their account is then a stranger's: it can't be let back in, and can join by the current link. If it does, it can again correct the names that it added, as can anyone who left and came back.
- Freeing asks first, leaves the link as it is, and works while reporting is closed. It's refused if the person isn't removed at that moment, or if the name has changed since it was shown.
- An organizer is offered "Free this name" for everyone who was removed. If that person has a version, the refusal says so, and that they can withdraw it if they're let back in.
- A name can be taken out of the tree if it has no account and nobody learned from it.
- A recipe can be deleted only while its reporting is open and nobody else has joined it. Its tree, its version, its requests, its guests and its offer go with it.
