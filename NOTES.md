# Notes

## Open questions about the spec
- **What if several versions tie?** The one that was reported first is chosen, and the page names the others. Two versions always tie.
- **May an organizer strike out a version?** We took "only its cook can change a version" to rule that out. An organizer can remove a person, but the version that they left stays and still counts.
- **May an organizer correct an ingredient's name?** Not once a version uses it, since turning "sugar" into "salt" would change that version.
- **Can the great-grandmother report?** She's the top of the tree, and has no account or version, since the brief says that her recipe is unwritten.
- **May someone rename a cook's teacher?** Today they may. A version names a place in the tree, and if Rosa has no account, an organizer or whoever added her can rename her to Karl. Her students then read as Karl's, though they changed nothing. The alternative is to fix a name once a cook has learned from them, as an ingredient's is, and then a typo would stay.
- **Should taking a name in the tree need an organizer's consent?** Today anyone with the link can take any name that has no account, with one press, even a dead aunt's. They can then rename it and change its teacher. They can give it back by leaving, but an organizer can't take it back, and removing them leaves it theirs for good. The alternatives are to have an organizer confirm it, or to free the name of a removed person who has no version.
- **Should closing freeze the whole party card?** Today it freezes the chosen cook, the amounts and the story. On the Family screen a cook can still change their name and teacher, which the version's own form refuses, and an organizer can change the details and the batch. So the card's byline, its "Handed down" line and its figures can differ from a copy that was printed. The alternative is to refuse those until reporting is reopened.
- **Is 200 recipes enough for one account?** The spec gives no limit, but with none, one account could fill the server. It's `max_recipes` in share/limits.stet.

## Rules that must always hold
1. Only its cook can report, change or withdraw a version. That covers its amounts, its story, the cook's name and whom they learned from, and organizers are no exception.
2. Nobody is their own teacher, through any chain, and every teacher is the great-grandmother or someone in the tree.
3. The chosen recipe is always one that somebody submitted, and no other has a smaller total difference in scaled grams. Every saved version counts once, and so does every ingredient. An omitted one counts as zero. Rounding never decides it.
4. Every version has some of the main ingredient, and uses only ingredients on the list. Its cook has exactly one place in the tree.
5. Only a recipe's family can see it. A stranger can't tell that it exists, and joining takes its link.
6. Only an organizer can change a recipe's details or ingredients, close it, or change someone's role.
7. Every recipe has an organizer.
8. While reporting is closed, the same cook stays chosen, with the same amounts and story.
9. What one account can store is limited. It can be in 200 recipes, counting any that it was removed from, and each has room for 100 relatives and 30 waiting requests.

### Who may do what
| Who | May |
|-|-|
| A visitor | Create an account, look at the example, and see the dish and the great-grandmother's name on an invitation that they hold |
| Anyone who is signed in | Start a recipe, which makes them its organizer. Join one by its invitation link, which shows them the names that are waiting to be claimed |
| A relative | See the whole recipe, but not its invitation link or anyone's email address. Report, change and withdraw their own version. Add someone who has no account to the tree, and correct those whom they added. Ask for a missing ingredient. Leave |
| An organizer | All that a relative may, except leave. Change the details and the ingredients, see and replace the link, correct anyone who has no account, change other people's roles, and close and reopen reporting |
| Someone who was removed | Nothing, even with a new link, until an organizer lets them back in |

Nobody is in charge of the whole site, so no account can see every family.

## Other rules
- Amounts are in grams, to a tenth, up to 100 kg. A blank and 0 both mean that it's left out.
- A recipe has 2 to 30 ingredients.
- Two relatives in a tree can't have the same name, and nor can two ingredients. Case, spacing and invisible characters don't tell them apart. Accents do, and so do letters of another alphabet that look alike. A relative may share the great-grandmother's name.
- Someone can have learned from a relative who has no account, or not know whom they learned from.
- Someone who joins can take over a name that's already in the tree, with its teacher and its students.
- A version's changes are measured against the nearest teacher up the chain who has a version.
- The tree shows five generations at a time, and a longer line continues further down.
- Editing a version keeps its place in a tie. Withdrawing it and reporting again doesn't.
- The main ingredient can only be changed to one that every version has.
- The whole family sees the requests for ingredients that are waiting. An added ingredient counts as zero in the versions that are already in.
- A new recipe, a version or a change of details that's left half done stays on that device until it's saved or discarded, or its author signs out or comes back after their session has ended.
- The party's date is only shown. Reporting stays open after it, until an organizer closes it.
- Nobody changes their own role. Removing someone also replaces the invitation link.
- Someone can leave once they've withdrawn their version, and their name stays in the tree.
- A name can be taken out of the tree if it has no account and nobody learned from it.
- A recipe can be deleted only while its reporting is open and nobody else has joined it. Its tree, its version and its requests go with it.
