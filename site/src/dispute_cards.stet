// A card for each half-inning on which the books differ, where it's conceded or ruled on.
import icons { Icon }
import widgets/dialog
import widgets/relative_time { RelativeTime }
import ../../share/line_score { Runs, batting, half_name }
import ../../share/scoring { Half }
import ../../share/sides { Both, Side }
import ../../src/disputes
import ../../src/game_details { Opened, Settled }
import ../../src/teams { NamedTeam }
import ./forecast { Forecast }
import ./note_thread { NoteForm, NoteThread }
import ./ruling_dialog { RulingDialog }
import ./scoreboard { written }
import ./wording

pub view DisputeCards(game_id: Text, opened: Opened, playing: Both<NamedTeam>) {
  live differing = opened.halves.filter(half => half.differs())

  if not @differing.is_empty() {
    <section>
      <hgroup>
        <h2>"Where the books differ"</h2>
        <p>"{@differing.count(half => not half.is_open())} of {@differing.size} settled"</p>
      </hgroup>
      <div class="disputes">
        for half in @differing {
          <DisputeCard game_id={game_id} half={half} opened={opened} playing={playing}/>
        }
      </div>
    </section>
  }
}

view DisputeCard(game_id: Text, half: Half, opened: Opened, playing: Both<NamedTeam>) {
  <article class="card stack dispute" class.open={half.is_open()} tabindex="-1">
    <div class="row">
      <hgroup>
        <h3>{half_name(half.number)}</h3>
        <p>"{playing.of(batting(half.number)).name} batting"</p>
      </hgroup>
      if scoring.could_decide(opened.halves, half) {
        <span class="badge warning end">"Could decide the game"</span>
      }
    </div>
    <dl class="versions">
      for side in Side.all {
        <div class="{side.name}-book">
          <dt>"{playing.of(side).name} book"</dt>
          <dd>{written(half.books.of(side))}</dd>
        </div>
      }
    </dl>
    <NoteThread thread={opened.notes.filter(note => note.number == half.number)} playing={playing}/>
    if half.is_open() and (opened.my_side is not none or opened.may_rule) {
      <NoteForm game_id={game_id} number={half.number}/>
    }
    if opened.settled.first_where(it => it.number == half.number) is some(settled) {
      <Outcome settled={settled} playing={playing}/>
    } else if opened.my_side is some(side) {
      theirs = half.runs_in(side.other())
      if half.worse_for(side) != theirs {
        rival = playing.of(side.other()).name
        <p class="giving-up">
          "If you concede, you give up the better number for your team: the {theirs} in the {rival} book."
        </p>
      }
      <ConcedeButton
        game_id={game_id}
        half={half}
        runs={half.worse_for(side)}
        halves={opened.halves}
        playing={playing}
      />
    } else if opened.may_rule {
      <RuleButton game_id={game_id} half={half} halves={opened.halves} playing={playing}/>
    } else {
      <p class="muted">"This hasn't been conceded or ruled on."</p>
    }
  </article>
}

view Outcome(settled: Settled, playing: Both<NamedTeam>) {
  <div class="outcome">
    <Icon name={if settled.how is :ruled(_) { icons.gavel } else { icons.handshake }}/>
    <div>
      <strong>"Settled at {wording.runs(settled.runs)}"</strong>
      <p class="muted">
        match settled.how {
          :conceded(side) => "{settled.name} conceded for {playing.of(side).name}, "
          :ruled(_) => "{settled.name} ruled, "
        }
        <RelativeTime at={settled.at} is_past={true}/>
      </p>
      if settled.how is :ruled(reason) and not reason.is_blank() { <q>{reason}</q> }
    </div>
  </div>
}

view ConcedeButton(
  game_id: Text,
  half: Half,
  runs: Runs,
  halves: [Half],
  playing: Both<NamedTeam>,
) {
  live name = half_name(half.number)

  fn concede() {
    Forecast { sentence, stays_close } = forecast.of_settling(halves, half.number, runs, playing)
    question = "Concede the {@name} at {wording.runs(runs)}?"
    if await dialog.confirm(question, "{sentence} This can't be undone.", accept: "Concede") {
      await Server.disputes.concede(game_id, half.number, runs, must_stay_close: stays_close)
    }
  }

  <button aria-label="Concede the {@name}" on.click={await concede()}>
    <Icon name={icons.handshake}/>"Concede at {wording.runs(runs)}"
  </button>
}

view RuleButton(game_id: Text, half: Half, halves: [Half], playing: Both<NamedTeam>) {
  var is_ruling = false

  <button aria-label="Rule on the {half_name(half.number)}" on.click={@is_ruling = true}>
    <Icon name={icons.gavel}/>"Rule on it"
  </button>
  if @is_ruling {
    <RulingDialog
      game_id={game_id}
      half={half}
      halves={halves}
      playing={playing}
      on.close={@is_ruling = false}
    />
  }
}
