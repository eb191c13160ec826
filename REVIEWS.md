# Reviews

## 2027-01-09, at 5932d29
Four bugs, all small. I found no wrong total or choice, no lost version, and no way to see or change what's another's.

I read the server and the page, and tried them in scenes, over HTTP and in Chromium:
- Odd amounts, servings, dates, names, ids, addresses and pasted methods, a German and a French browser, printing in dark mode, and random presses on four screens.
- Half-typed forms while the list, the teacher or the cook's role changed, or the version was withdrawn elsewhere.
- A stranger, eight presses of "Put back my version" at once, and a killed server.
- Every recipe screen of the largest family. The slowest took 2.4 s.

### Bugs, worst first
Each starts from `party_family` in src/cooking.tests. Ann is the organizer and has set 40 guests. Bo's version is chosen, and serves 6.

1. **Closing locks in servings and a method that the organizer never saw.**
   - Input: Ann's Party screen shows 6,666.7 g of flour and Bo's three steps. She presses "Close reporting", and the request takes 3 s to arrive. Meanwhile Bo saves 60 servings and the one step "Fry them.", with the same amounts.
   - Right: she's told "The chosen recipe has just changed. Look it over, and then close again.", as she is if he changes his water from 500 g to 502 g. Closing holds the servings and the method too (rule 8), and the card is made from them.
   - Seen: reporting closes with no warning, on a card with 666.7 g of flour and "Fry them." Bo can't correct it until an organizer reopens it.
2. **Steps that are numbered "1.)" get a stray bracket on the card.**
   - Input: Bo saves the steps "1.) Knead.", "2.) Rest." and "3.) Boil."
   - Right: "1. Knead." and so on. NOTES.md says that a step which begins with its own number is shown without it, and the bracket is part of that number.
   - Seen: the card to print reads "1. ) Knead.", "2. ) Rest." and "3. ) Boil." In the same way, a third step "3.- Boil." reads "3. - Boil."
3. **On the day of the party, a tab from the day before says that it's tomorrow.**
   - Input: the party is on 2027-03-02. Bo opens the Party screen on 03-01 and puts the tab away. He comes back to it 24 hours later, and presses "Tree".
   - Right: "The party is today", which a reload shows.
   - Seen: "The party is tomorrow".
4. **A version's sheet opens by itself.**
   - Input: Ann opens Bo's version from the tree. Bo withdraws it, and her sheet closes. She stays on that screen, and ten minutes later he reports again. Putting it back does the same, as does the Compare screen.
   - Right: the sheet stays closed until she picks his name.
   - Seen: it opens over her screen with no press.

### For the owner to decide
README.md or NOTES.md allows each of these. I tried them, and each could hurt someone.
- **An intruder's version can be the party's recipe for good.** Mal gets the link, and reports 500, 255 and 5 with the step "Buy them frozen." Ann removes him. His version is still chosen, at 112.5 g to Bo's 117.5 g, and nobody else can withdraw it or free his name. Should an organizer be able to leave a removed person's version out?
- **Anyone with the link can rewrite a relative who has no account.** Di is refused when she edits Aunt Rosa, whom Ann added and Bo learned from. So she leaves, joins as Aunt Rosa, renames her "Nobody", clears her teacher and leaves again. All of that is accepted. Should taking a name need an organizer's consent?
- **A cook can't read a withdrawn version that no longer fits.** Bo withdraws one that has Egg, and Ann removes Egg. Putting it back is refused, and his form is blank. Unless she lists Egg again, he has to retype his steps and story from memory. This is the open question in NOTES.md.
- **Leaving deletes a withdrawn version, and the question doesn't say so.** It says only that the name stays, and that coming back takes a link.
- **A half-typed version is erased when its author's session runs out.** Di's method was still in her form after 20 days away. After 45 she had to sign in, and it was gone.
- **A heading in a method brings back the double numbers.** "Dough:", "1. Knead." and "2. Rest." read "1. Dough:", "2. 1. Knead." and "3. 2. Rest."
