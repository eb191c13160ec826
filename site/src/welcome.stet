// What a visitor sees: a few words on the app beside the sign-in form, and an example family.
import icons { Icon }
import ../../src/example
import ./layout { Layout }
import ./plate { Plate }
import ./ranking { Ranking }
import ./sign_in { SignInForm }
import ./spreads { Spreads }
import ./tree { Tree }
import ./verdict { Verdict }

pub view Welcome() {
  <div class="doorway">
    <div class="stack">
      <Plate/>
      <h1>"She never wrote it down. But she taught all of you."</h1>
      <p class="lead">
        "Gather everyone's version of the family recipe, see how it drifted from cook to cook, and find the one to make for the party."
      </p>
      <ol class="steps">
        <li><Icon name={icons.list}/>"List the ingredients, and send the family a link."</li>
        <li>
          <Icon name={icons.scale}/>"Each cook gives their amounts, and says who taught them."
        </li>
        <li><Icon name={icons.star}/>"The version that's closest to all the others is chosen."</li>
      </ol>
      <p><a class="button" href="/example">"See an example family"</a></p>
    </div>
    <SignInForm/>
  </div>
}

view ExampleScreen(edit follow: Text = "") at "/example" in Layout {
  live drift = await Server.example.family()

  <title>"An example family"</title>
  <header>
    <hgroup>
      <h1>{@drift.details.dish}</h1>
      <p>"As {@drift.details.grandma} made it. This family is made up."</p>
    </hgroup>
    <a class="button primary" href="/start">"Start your own"</a>
  </header>
  <Verdict drift={@drift}/>
  <Tree drift={@drift} following={edit @follow}/>
  <Ranking drift={@drift}/>
  <Spreads drift={@drift}/>
}
