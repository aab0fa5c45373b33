// What's known of the remembered chord, beside the chords of the five bells.
import icons { Icon }
import ../audio/player
import ../game
import ../rules/bells { Bell }
import ../rules/clues { Verdict }
import ../rules/notes { Band, Note }

pub view ChordBoard() {
  live left = Bell.all.filter(bell => not game.clues.rule_out(game.today.tuning.chord_of(bell)))

  <section class="board" aria-label="Your chord">
    <div class="summary">
      <h2>"Your chord"</h2>
      <p class="bells-left">
        if @left is [bell] {
          "Only the {bell.name} bell can be yours."
        } else {
          "{@left.size} bells could be yours."
        }
      </p>
      <button class="small" on.click={player.play_chord(game.today.tuning.memory)}>
        <Icon name={icons.music}/>"Remember it"
      </button>
    </div>
    <div class="memory" role="group" aria-label="One note of each three is yours">
      for band in Band.all.reversed() {
        for note in band.notes() { <NoteChip note={note}/> }
      }
      <span class="caption">"One from each row"</span>
    </div>
    <ul class="bells">
      for bell in Bell.all {
        <BellCard bell={bell} is_ruled_out={not @left.has(bell)}/>
      }
    </ul>
  </section>
}

view BellCard(bell: Bell, is_ruled_out: Bool) {
  live chord = game.today.tuning.chord_of(bell)

  <li id="bell-{bell.name}" class.ruled-out={is_ruled_out}>
    <svg viewBox="0 0 84 140" preserveAspectRatio="none" aria-hidden="true">
      <path d="M35 12c-3-14 17-14 14 0M1 138v-6c13-14 12-40 13-84q1-36 28-36t28 36c1 44 0 70 13 84v6zM1 132h82"/>
    </svg>
    for note in @chord.notes().reversed() { <NoteChip note={note}/> }
    <button
      class="plain"
      aria-label="Listen to the wind in the {bell.name} bell"
      data-tip="Listen to the wind in it"
      on.click={player.play_chord(@chord)}
    >
      {bell.label}
    </button>
  </li>
}

table remark(verdict: Verdict) -> Str {
  :unknown   => "untried"
  :yours     => "in your chord"
  :not_yours => "not in your chord"
}

pub view NoteChip(note: Note) {
  live verdict = game.clues.verdict(note)
  live description = "{note.label}, {remark(@verdict)}"

  <span
    class="note is-{@verdict.name}"
    role="img"
    aria-label={@description}
    data-tip={@description}
  >
    {note.label}
  </span>
}
