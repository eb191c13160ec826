// What an invitation link opens.
import calls
import router
import ../../share/direction { isolated }
import ../../src/invitations { Unclaimed }
import ./layout { Field, Layout }
import ./plate { Plate }
import ./sign_in { SignInForm }

view JoinScreen(id: Text, code: Text) at "/join/{id}/{code}" in Layout {
  live invitation = await Server.invitations.open(id, code)

  <title>"You're invited: {isolated(@invitation.dish)}"</title>
  <div class="doorway">
    <div class="stack">
      <Plate/>
      <p class="eyebrow">"You're invited · {isolated(@invitation.dish)}"</p>
      <h1>"How did {isolated(@invitation.grandma)} really make it?"</h1>
      <p class="lead">
        "She never wrote it down, so the family is comparing notes. Say how much of each thing you use and who taught you, and see where your version sits in the tree."
      </p>
    </div>
    match @invitation.guest {
      :visitor => <SignInForm is_new={true}/>
      :newcomer(name, unclaimed) => <Introduction
        id={id}
        code={code}
        name={name}
        unclaimed={unclaimed}
      />
      :member => <div class="card stack">
        <h2>"You're already in"</h2>
        <a class="button primary" href="/recipes/{id}">"Open the recipe"</a>
      </div>
      :removed => <p class="alert warning">
        "An organizer has removed you from this recipe. Only an organizer can let you back in."
      </p>
    }
  </div>
}

view Introduction(id: Text, code: Text, name: Text, unclaimed: List<Unclaimed>) {
  <div class="card stack">
    if not unclaimed.is_empty() {
      <h2>"Are you one of these people?"</h2>
      <p class="muted">"Your relatives have already put them in the tree."</p>
      <div class="row">
        for place in unclaimed { <ClaimButton id={id} code={code} place={place}/> }
      </div>
      <hr/>
    }
    <h2>
      if unclaimed.is_empty() { "Add yourself to the tree" } else { "If not, add yourself" }
    </h2>
    // allow(unchecked-edit): The name is only a suggestion, for a new place in the tree.
    <form
      on.submit={
        await Server.invitations.accept(id, code, form)
        router.replace("/recipes/{id}/mine")
      }
    >
      <Field label="Your name in the tree" name="name" dir="auto" value={name} required/>
      <button class="primary">"Join the family"</button>
    </form>
  </div>
}

view ClaimButton(id: Text, code: Text, place: Unclaimed) {
  live decision = calls.deciding_on(place)

  <button
    aria-label="I'm {place.name}"
    on.click={
      await Server.invitations.accept_as(id, code, @decision.seen)
      router.replace("/recipes/{id}/mine")
    }
  >
    "I'm {isolated(place.name)}"
  </button>
}
