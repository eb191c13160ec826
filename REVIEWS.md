# Reviews

## 2027-01-09, at 5932d29
Four bugs, all small. I found no wrong total or choice, no lost version, and no way to see or change what's another's.

I read the server and the page, and tried them in scenes, over HTTP and in Chromium:
- Odd amounts, servings, dates, names, ids, addresses and pasted methods, a German and a French browser, printing in dark mode, and random presses on four screens.
- Half-typed forms while the list, the teacher or the cook's role changed, or the version was withdrawn elsewhere.
- A stranger, eight presses of "Put back my version" at once, and a killed server.
- Every recipe screen of the largest family. The slowest took 2.4 s.

### Bugs, worst first
Each starts from `party_family` in src/cooking.tests. Ann is the organizer and has set 40 guests. Bo's version is chosen, and serves 6.

1. **Closing locks in servings and a method that the organizer never saw.**
   - Input: Ann's Party screen shows 6,666.7 g of flour and Bo's three steps. She presses "Close reporting", and the request takes 3 s to arrive. Meanwhile Bo saves 60 servings and the one step "Fry them.", with the same amounts.
   - Right: she's told "The chosen recipe has just changed. Look it over, and then close again.", as she is if he changes his water from 500 g to 502 g. Closing holds the servings and the method too (rule 8), and the card is made from them.
   - Seen: reporting closes with no warning, on a card with 666.7 g of flour and "Fry them." Bo can't correct it until an organizer reopens it.
2. **Steps that are numbered "1.)" get a stray bracket on the card.**
   - Input: Bo saves the steps "1.) Knead.", "2.) Rest." and "3.) Boil."
   - Right: "1. Knead." and so on. NOTES.md says that a step which begins with its own number is shown without it, and the bracket is part of that number.
   - Seen: the card to print reads "1. ) Knead.", "2. ) Rest." and "3. ) Boil." In the same way, a third step "3.- Boil." reads "3. - Boil."
3. **On the day of the party, a tab from the day before says that it's tomorrow.**
   - Input: the party is on 2027-03-02. Bo opens the Party screen on 03-01 and puts the tab away. He comes back to it 24 hours later, and presses "Tree".
   - Right: "The party is today", which a reload shows.
   - Seen: "The party is tomorrow".
4. **A version's sheet opens by itself.**
   - Input: Ann opens Bo's version from the tree. Bo withdraws it, and her sheet closes. She stays on that screen, and ten minutes later he reports again. Putting it back does the same, as does the Compare screen.
   - Right: the sheet stays closed until she picks his name.
   - Seen: it opens over her screen with no press.

### For the owner to decide
README.md or NOTES.md allows each of these. I tried them, and each could hurt someone.
- **An intruder's version can be the party's recipe for good.** Mal gets the link, and reports 500, 255 and 5 with the step "Buy them frozen." Ann removes him. His version is still chosen, at 112.5 g to Bo's 117.5 g, and nobody else can withdraw it or free his name. Should an organizer be able to leave a removed person's version out?
- **Anyone with the link can rewrite a relative who has no account.** Di is refused when she edits Aunt Rosa, whom Ann added and Bo learned from. So she leaves, joins as Aunt Rosa, renames her "Nobody", clears her teacher and leaves again. All of that is accepted. Should taking a name need an organizer's consent?
- **A cook can't read a withdrawn version that no longer fits.** Bo withdraws one that has Egg, and Ann removes Egg. Putting it back is refused, and his form is blank. Unless she lists Egg again, he has to retype his steps and story from memory. This is the open question in NOTES.md.
- **Leaving deletes a withdrawn version, and the question doesn't say so.** It says only that the name stays, and that coming back takes a link.
- **A half-typed version is erased when its author's session runs out.** Di's method was still in her form after 20 days away. After 45 she had to sign in, and it was gone.
- **A heading in a method brings back the double numbers.** "Dough:", "1. Knead." and "2. Rest." read "1. Dough:", "2. 1. Knead." and "3. 2. Rest."

## 2027-01-09, at 85b91ef
A second review, of what the first left out. Four more bugs: one gives a role to the wrong person, and three are small. I found no wrong total, choice or amount on a card, and no lost data. The code is unchanged, so the bugs above are still open.

I read the server and the page, and tried the built server over HTTP and in Chromium:
- Signing up with wrong codes, a taken address and a reload, two people on one device, and a mail relay that refuses or hangs on some addresses.
- Typed and pasted lists on the Start screen, both ways of joining, double clicks, going back and forward between two recipes, and dialogs and offline screens that others' changes had overtaken.
- Hebrew, Arabic, invisible and control characters in names, eight more browser languages, and long names on a phone.
- The cards of 40 random families, against exact fractions.
- An upgrade from 305888c and a return to it, a second server on the same data, a linked folder, and each data file cut short.
- Twenty open Party screens in a family of 100 cooks and 30 ingredients. A change reached them all in 0.3 s.

### Bugs, worst first
All but the second start from `party_family` in src/cooking.tests, where Ann is the organizer and Di has no version.

1. **A change of role that's meant for one person is made to another.**
   - Input: Ann has the Family screen open, and her connection drops. Di leaves. Ed joins by the link, takes the name Di, and changes it to Ed. Ann's screen still shows Di. She chooses "Make an organizer" for Di, and her connection comes back.
   - Right: it's refused, since the person she chose has left. Even the name has changed, which NOTES.md says is enough to refuse freeing it. Her "Remove" is refused if her screen stays online through those same changes.
   - Seen: Ed becomes an organizer, with no warning. He could then read the link and remove Ann, and both worked. In the same way, answering "Remove Di?" removes Ed. It's rare, since the name has to change hands while her screen is behind.
2. **With Hebrew or Arabic names, the card shows the recipe handed down backward.**
   - Input: the great-grandmother is סבתא. She taught רחל, who taught דוד, and his version is chosen. Open the Party screen in a browser, since a scene's text looks right.
   - Right: each arrow under "Handed down" points from teacher to student, as in "Oma → Rosa → Mia".
   - Seen: the great-grandmother is drawn at the right and the cook at the left, but the arrows still point right. So the card says that he taught his teacher, who taught the great-grandmother. With Arabic names I saw the same in print and on a version's sheet. A Hebrew ingredient also jumbles the tree's marks: "Water +50 g" is drawn as "50+", then the name, then "g".
3. **A name can be blank.**
   - Input: Bo chooses "Edit name or teacher", and enters only a zero-width space, U+200B.
   - Right: "Enter a name of up to 60 characters.", as for a plain space. NOTES.md says that spacing and invisible characters don't tell names apart, so this is the same name as a blank one.
   - Seen: it's saved, and the party's card reads "in 's version". Nobody else can correct it. Joining under that name is accepted too, as is an ingredient with it.
4. **A long name runs off the invitation on a phone.**
   - Input: Ann adds "Great-aunt Rosalinde Schimmelpfennig (Bremen side)", which has 50 of the 60 characters allowed. A signed-in newcomer opens the link on a screen that's 375 px wide.
   - Right: the name wraps, as long names do on the recipe's own screens.
   - Seen: her "I'm …" button sticks out of its card, and the page is 472 px wide. The end of the name is off the screen until it's scrolled sideways.

### For the owner to decide
The documents allow each of these. I tried them, and each could hurt someone.
- **A new main ingredient keeps the old one's batch.** Ann's version is 500, 200 and 5, and no guests are set. One press on "Make main" beside Salt, with no question, takes the card from 500 g of flour to 50,000 g. A relative's typed 2,000 g of flour likewise becomes 2,000 g of the new main ingredient. Should the batch be converted, or asked for?
- **A request passes to whoever takes its asker's name.** Bo asks for Lard and leaves. Ed takes his name and changes it to Ed, and is then listed as asking for Lard. An offer doesn't pass on in that way.
- **The sign-up form offers no way on if the code never comes.** Once it's sent, a mistyped address can't be corrected, and "That code is wrong or has expired." comes with no way to ask for another. A reload starts again, but nothing says so.
