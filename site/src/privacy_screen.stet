// Tells employees how their ratings are protected, and where that protection ends.
import icons { Icon }
import ./layout { Shell }

view PrivacyScreen() at "/privacy" in Shell {
  <title>"Your privacy"</title>
  <div class="stack reading">
    <hgroup>
      <h1>"Your privacy"</h1><p>"No screen shows one person's ratings, to anyone."</p>
    </hgroup>
    <article class="card stack">
      <h2>"Your ratings go into a total"</h2>
      <p>
        "They're added to your team's totals as you send them. Nobody sees a figure until the survey closes, and then managers see only the averages of their own branch. Administrators see how many people replied, but no names."
      </p>
    </article>
    <article class="card stack">
      <h2>"Small groups are withheld"</h2>
      <p>
        "Each survey has a minimum, which you're told before you answer. It's counted for each question, so you're covered even if your colleagues skip one."
      </p>
    </article>
    <SubtractionExample/>
    <Limits/>
  </div>
}

view SubtractionExample() {
  <article class="card stack">
    <h2>"So is whatever would give them away"</h2>
    <p>
      "Say the minimum is 5, and a department of 16 has three teams. If only Security were withheld, its figure would be the department's minus the other two. So Mobile is withheld as well, and subtracting leaves a crowd of 8."
    </p>
    <figure class="department">
      <figcaption>"The department: shown"</figcaption>
      <ExampleTeam label="Platform: shown" size={8} is_withheld={false}/>
      <ExampleTeam label="Mobile: a shield" size={6} is_withheld={true}/>
      <ExampleTeam label="Security: too few" size={2} is_withheld={true}/>
    </figure>
  </article>
}

view ExampleTeam(label: Str, size: Int, is_withheld: Bool) {
  <div class="example-team" class.withheld={is_withheld}>
    <div role="img" aria-label="{size} people">
      for n in 0..size key n { <Icon name={icons.user}/> }
    </div>
    <small>{label}</small>
  </div>
}

view Limits() {
  <article class="card stack">
    <h2>"What this can't hide"</h2>
    <ul>
      <li>
        "If everyone in a group gives the lowest rating, or the highest, its average says so."
      </li>
      <li>"Each figure comes with its number of replies, which can give away who took part."</li>
      <li>
        "Someone who knows some of a group's ratings, such as their own, can take those out of its average."
      </li>
      <li>
        "If two surveys ask the same question, and only you join or drop out, comparing their averages can give your rating away."
      </li>
      <li>
        "Administrators choose each group's members and managers, so you rely on them to list real people."
      </li>
      <li>
        "Whoever can read the server's own files could tie a reply to the person who sent it."
      </li>
    </ul>
  </article>
}
