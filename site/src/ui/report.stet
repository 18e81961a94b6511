// The end of a season: where the manager's profit came from, and how others would have done.
import ../floor/peek
import ../season/routine { Routine }
import ../season/score { Score, margin_percent }
import ./session
import ./words

data Standing { key name: Text, detail: Text, score: Score, is_you: Bool = false }

fn standing(routine: Routine, seed: Int) -> Standing {
  Standing { name: routine.label, detail: routine.detail, score: routine.score(seed) }
}

pub view Report() {
  live seed = session.season.seed()
  live rivals = Routine.all.map(routine => standing(routine, @seed))
  live you = Standing { name: "You", detail: "This season", score: session.score, is_you: true }
  live still_empty = session.season.branch.bins.count(bin => peek.is_secretly_empty(bin))

  <section id="report" class="panel" aria-label="Season report" tabindex="-1" autofocus>
    <div>
      <h2>"You saved " <b>{session.score.saved.with_noun("whole sale", "whole sales")}</b></h2>
      <p id="summary">
        "{session.score.walked.with_noun("plumber", "plumbers")} walked away on your watch, against {session.score.twin_walked} at the twin. "
        "You leave {@still_empty.with_noun("bin", "bins")} secretly empty."
      </p>
      <div class="row">
        <button class="primary" on.click={session.start_new_season()}>"Start a new season"</button>
        <button on.click={session.start_season(@seed)}>"Try this one again"</button>
      </div>
    </div>
    <Account score={session.score}/>
    <Standings standings={([@you] + @rivals).sorted_by(it => -it.score.profit())}/>
  </section>
}

view Account(score: Score) {
  <div>
    <h3>"Against the unwatched twin"</h3>
    <dl>
      <Sum label="Whole sales saved" pence={score.saved_pence}/>
      <Sum
        label="{score.knock_on.with_noun("sale", "sales")} that only the twin made"
        pence={-score.knock_on_pence}
      />
      <Sum label="Extras on other tickets" pence={score.extras_pence()}/>
      <Sum
        label="Cost of those goods, at {100 - margin_percent}%"
        pence={score.margin() - score.extra_takings}
      />
      <Sum label={words.errands(score)} pence={-score.spent()}/>
      <Sum label="Profit added" pence={score.profit()}/>
    </dl>
  </div>
}

view Sum(label: Str, pence: Int) { <div><dt>{label}</dt><dd>{words.money(pence)}</dd></div> }

view Standings(standings: [Standing]) {
  live best = max(standings.map(it => it.score.profit()).max() else 0, 1)

  <div>
    <h3>"The same season in other hands"</h3>
    <ol>
      for entry in standings {
        <li class.you={entry.is_you}>
          <p class="name">{entry.name}<span>" {words.money(entry.score.profit())}"</span></p>
          <div class="bar" style.width="{100 * max(entry.score.profit(), 0) / @best}%"></div>
          <p class="note">
            "{entry.detail}: {words.errands(entry.score)}, {entry.score.saved} saved"
          </p>
        </li>
      }
    </ol>
  </div>
}
