// The five levels, with the current one marked.
import ./level { Level }

pub view Ladder(current: Level, is_practice: Bool) {
  <section class="panel">
    <header><h2>"Levels"</h2><p>"share covered"</p></header>
    <ol class="ladder">
      for level in Level.all.reversed() {
        <li aria-current={level == current}>
          <span class="rung">{level.number()}</span>
          <b>{level.title}</b>
          <small>"{level.bell_count} bells"</small>
          <span class="number">"{level.least}–{level.most}%"</span>
        </li>
      }
    </ol>
    if is_practice {
      <p>"Find a chord's bell twice running to clear it."</p>
    } else {
      <p>"Find the bell to go up. Miss it, and go down."</p>
    }
  </section>
}
