# Notes

## Open questions about the spec
There are none.

## Rules that must always hold
1. Only its cook can report, change or withdraw a version. That covers its amounts, its story, the cook's name and whom they learned from, and organizers are no exception, so they can't strike one out.
2. Nobody is their own teacher, through any chain, and every teacher is the great-grandmother or someone in the tree.
3. The chosen recipe is always one that somebody submitted, and no other has a smaller total difference in scaled grams. Every saved version counts once, and so does every ingredient. An omitted one counts as zero. Rounding never decides it.
4. Every version has some of the main ingredient, and uses only ingredients on the list. Its cook has exactly one place in the tree.
5. Only a recipe's family can see it. A stranger can't tell that it exists, and joining takes its link.
6. Only an organizer can change a recipe's details or ingredients, close it, or change someone's role.
7. Every recipe has an organizer.
8. While reporting is closed, the same cook stays chosen, with the same amounts and story.
9. What one account can store is limited. It can be in 200 recipes, counting any that it was removed from until its name there is freed, and each has room for 100 relatives and 30 waiting requests.
10. Freeing a name never changes a version, whom anyone learned from, or the chosen recipe.
11. Only an organizer can free a name, and never that of someone who is still in the family or who has a version.

### Who may do what
| Who | May |
|-|-|
| A visitor | Create an account, look at the example, and see the dish and the great-grandmother's name on an invitation that they hold |
| Anyone who is signed in | Start a recipe, which makes them its organizer. Join one by its invitation link, which shows them the names that are waiting to be claimed |
| A relative | See the whole recipe, but not its invitation link or anyone's email address. Report, change and withdraw their own version. Add someone who has no account to the tree, and correct those whom they added. Ask for a missing ingredient. Leave |
| An organizer | All that a relative may, except leave. Change the details and the ingredients, see and replace the link, correct anyone who has no account, change other people's roles, free a removed person's name, and close and reopen reporting |
| Someone who was removed | Nothing, even with a new link, until an organizer lets them back in or frees their name |

Nobody is in charge of the whole site, so no account can see every family.

## Other rules
- Amounts are in grams, to a tenth, up to 100 kg. A blank and 0 both mean that it's left out.
- A recipe has 2 to 30 ingredients.
- Two relatives in a tree can't have the same name, and nor can two ingredients. Case, spacing and invisible characters don't tell them apart. Accents do, and so do letters of another alphabet that look alike. A relative may share the great-grandmother's name.
- Every start logs each pair of relatives or ingredients in the saved data that have the same name, with the recipe's id. The server still starts, and that family can carry on.
- The great-grandmother is the top of the tree, and has no account or version.
- Someone can have learned from a relative who has no account, or not know whom they learned from.
- A teacher who has no account can be renamed, since a version names a place in the tree. Their students then read as having learned from the new name.
- Someone who joins can take over a name that has no account, with its teacher and its students. That needs nobody's consent.
- A version's changes are measured against the nearest teacher up the chain who has a version.
- The tree shows five generations at a time, and a longer line continues further down.
- A tie goes to the version that was reported first, and the page names the others. Editing a version keeps its place in a tie. Withdrawing it and reporting again doesn't.
- An ingredient that a version uses can't be renamed.
- The main ingredient can only be changed to one that every version has.
- The whole family sees the requests for ingredients that are waiting. An added ingredient counts as zero in the versions that are already in.
- A new recipe, a version or a change of details that's left half done stays on that device until it's saved or discarded, or its author signs out or comes back after their session has ended.
- The party's date is only shown. Reporting stays open after it, until an organizer closes it.
- Closing holds the chosen cook, the reported amounts and the story. Names, teachers and the batch can still be corrected.
- Nobody changes their own role. Removing someone also replaces the invitation link, but doesn't free their name.
- Someone can leave once they've withdrawn their version, and their name stays in the tree.
- Freeing a removed person's name is as if they had left. The name stays as it reads, with its teacher and its students, and has no account. Their account is then a stranger's: it can't be let back in, and can join by the current link. If it does, it can again correct the names that it added, as can anyone who left and came back.
- Freeing asks first, leaves the link as it is, and works while reporting is closed. It's refused if the person isn't removed at that moment, or if the name has changed since it was shown.
- An organizer is offered "Free this name" for everyone who was removed. If that person has a version, the refusal says so, and that they can withdraw it if they're let back in.
- A name can be taken out of the tree if it has no account and nobody learned from it.
- A recipe can be deleted only while its reporting is open and nobody else has joined it. Its tree, its version and its requests go with it.
