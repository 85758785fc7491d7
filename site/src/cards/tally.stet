// The title, and the office's figures.
import icons { Icon }
import widgets/dialog
import ../game
import ../score { most_stars }

pub view Tally() {
  live reached = game.world.post.lanes.houses_reached()
  live houses = game.world.post.lanes.houses.count(house => house is not none)
  live delivered = game.world.post.delivered
  live returned = game.world.post.returned
  live in_vain = game.world.percent_in_vain().map(percent => "{percent}%") else "–"
  live spare = game.world.post.spare_boards()
  live to_next_board = game.world.post.deliveries_to_next_board()

  // What gives way is hidden while a sign's card needs the room, on an upright phone.
  <header class="tally sheet">
    <h1 class="gives-way">"Addressed With Little Drawings"</h1>
    <p class="hint gives-way">
      "Drag from a lane to reach the houses in pencil. Click an inky sign to sharpen it."
    </p>
    <Standing/>
    <dl>
      <div class="gives-way"><dt>"Houses on lanes"</dt><dd>"{@reached} of {@houses}"</dd></div>
      <div class="gives-way"><dt>"Delivered"</dt><dd>{@delivered.with_commas()}</dd></div>
      <div class="gives-way"><dt>"Came back"</dt><dd>{@returned.with_commas()}</dd></div>
      <div class="gives-way"><dt>"Steps in vain"</dt><dd>{@in_vain}</dd></div>
      <div><dt>"Spare boards"</dt><dd>{@spare}</dd></div>
      <div>
        <dt>"Next board in"</dt><dd>{@to_next_board.with_noun("delivery", "deliveries")}</dd>
      </div>
    </dl>
    <label class="switch gives-way">
      <input
        type="checkbox"
        role="switch"
        checked={game.has_apprentice}
        on.change={game.employ_apprentice(checked)}
      />
      "Apprentice at work"
    </label>
  </header>
}

view Standing() {
  live average = game.world.score.now.average()
  live trend = game.world.score.trend()
  live stars = game.world.score.stars()
  live best = game.world.score.best?.survey.average()

  task celebrate {
    restart on @stars

    game.celebrate_new_stars()
  }

  <section class="standing" aria-label="Survey">
    <div>
      <span>"Average worst walk"</span>
      if @trend is some(trend) { <small class="trend {trend.name}">{trend.name}</small> }
      <strong class="average">{@average}</strong>
    </div>
    <div>
      <span class="stars" role="img" aria-label="{@stars} of {most_stars} stars">
        for star in 1..=most_stars {
          <span class.earned={star <= @stars}><Icon name={icons.star}/></span>
        }
      </span>
      if @best is some(best) { <span class="best">"Best " <strong>{best}</strong></span> }
    </div>
    <small class="next-star">{score.next_star_needs(@stars)}</small>
    if game.differs_from_best {
      <button class="small" on.click={go_back()}>"Back to best"</button>
    }
  </section>
}

action go_back() {
  skip if running

  if await dialog.confirm(
    "Go back to the best plan?",
    detail: "Its lanes, boards and notices will replace the ones that are there now, and that can't be undone.",
    accept: "Go back",
    decline: "Keep these",
    is_destructive: true,
  ) {
    game.go_back_to_best()
  }
}
