/* A branch hangs from a trunk on its left, and joins its card `--joint` below the card's top. */
.tree { --joint: 1.6rem; --twig: 1.1rem; --space: .7rem; container-type: inline-size; overflow-x: auto; padding: 2px 2px 1rem }
.tree-heading { margin-top: 2rem; display: flex; flex-wrap: wrap; gap: .75rem 2rem; align-items: end; justify-content: space-between }
.tree-heading select { width: auto; max-width: 100% }

.root { display: flex; gap: .75rem; align-items: center; width: fit-content; border-radius: var(--radius) }
.grandma { padding: .75rem 1.25rem .75rem 1rem; background: var(--primary); color: var(--primary-foreground) }
.grandma strong { display: block; font: 600 1.3rem/1.2 var(--font-heading); overflow-wrap: anywhere }
.grandma small { color: inherit }
.grandma :global(svg) { width: 1.9rem; height: 1.9rem }
.unknown, .continued { margin-top: 1.5rem; padding: .45rem 1rem; border: 1px dashed var(--thread); color: var(--muted-foreground) }

.branches { position: relative; margin: 0 0 0 var(--twig); padding: 0; list-style: none }
.root + .branches { margin-left: 1.5rem }
.branch { position: relative; display: flex; align-items: start; margin: 0; padding: var(--space) 0 0 var(--twig) }

/* The twig to the card, the trunk down to it, and the trunk on to the next branch. */
.branch::before, .branch::after, .branches::before { content: ""; position: absolute; border: 0 solid var(--thread) }
.branch::before { inset: 0 auto auto 0; width: var(--twig); height: calc(var(--space) + var(--joint)); border-width: 0 0 2px 2px; border-bottom-left-radius: .6rem; z-index: 1 }
.branch:not(:last-child)::after { inset: 0 auto 0 0; border-left-width: 2px }

/* The line from Grandma to the chosen version is gold. */
.to-center::before, .branch:has(~ .to-center)::after, .branches:has(> .to-center)::before { border-color: var(--gold-line) }
.branch:has(~ .to-center)::after { z-index: 2 }

.cook {
  position: relative;
  display: grid;
  flex: none;
  gap: .35rem;
  width: clamp(10.5rem, (100cqw - 1.5rem) / var(--generations) - 2 * var(--twig), 18rem);
  padding: .65rem .75rem .75rem;
  border: 1px solid var(--thread);
  border-radius: var(--radius);
  background: var(--card);
}

.cook:not(.silent):hover { border-color: var(--primary); box-shadow: 0 2px 10px #0002 }
.chosen { border-color: var(--gold-line); box-shadow: 0 0 0 2px var(--gold-line) }
.silent { border-style: dashed; background: none }
.silent :global(.avatar) { filter: grayscale(1) }
.who { display: flex; flex-wrap: wrap; gap: .2rem .45rem; align-items: center }
.name { position: static; max-width: calc(100% - 2.8rem); font: 600 1.1rem/1.2 var(--font-heading); text-align: start; overflow-wrap: anywhere }
.note { color: var(--muted-foreground); overflow-wrap: anywhere }
.baseline { display: flex; flex-wrap: wrap; gap: 0 .7rem; font-size: .8rem; overflow-wrap: anywhere }
.followed { display: grid; grid-template-columns: 1fr 4.5rem; gap: .5rem; align-items: center; text-align: end }

/* The whole card opens the version. */
button.name::after { content: ""; position: absolute; inset: 0 }

/* Given room, each generation is a column, and a first student is level with their teacher. */
@media (min-width: 56.01rem) {
  .branch > .branches::before { top: calc(var(--joint) - 2px); right: 100%; width: var(--twig); border-top-width: 2px }
  .branch > .branches > .branch:first-child { padding-top: 0 }
  .branch > .branches > .branch:first-child::before { height: var(--joint); border-left-width: 0; border-radius: 0; z-index: 3 }
  .branch > .branches > .branch:first-child::after { top: calc(var(--joint) - 2px) }
}

/* On a narrow screen, students are indented under their teacher. */
@media (max-width: 56rem) {
  .tree { --twig: .7rem }
  .root + .branches { margin-left: var(--twig) }
  .branch { display: block }
  .cook { width: auto; min-width: 13rem; max-width: 30rem }
}
